// Makes a trace for each load and polices it, a batch at a time on several cores.
import cores
import ./relay { Relay }
import ./rig { Buckets, Outcome, Records, Schedules }
import ./short_trace { ShortTrace }
import ./synthetic { Clocks, Draft, Load, Source }
import ./trace { Trace }
import ./traffic { Contract }

locked port Drawing = Relay<Source>
locked port Spacing = Relay<Clocks>

// Returns an outcome for each of `Load.all`. The usual batch fits in a core's cache.
pub fn run(
  contract: Contract,
  packets: Size,
  seed: Int,
  batch_size: Size = 1 << 13,
  may_repeat: Bool = true,
) -> List<Outcome> {
  require batch_size > 0

  source = Source(contract, seed)
  traces = Load.all.size
  count = packets.ceil_div(batch_size)
  workers = relay.cores_for(count)
  with Buckets = rig.buckets(traces, contract),
      Schedules = rig.schedules(traces, contract),
      Records = rig.records(traces, ShortTrace(:generated(packets), may_repeat)),
      Drawing = relay.new(1, () => source),
      Spacing = relay.new(1, () => Clocks(contract, source)) {
    cores.each(workers, core => {
      var draft = Draft(), batch = Trace()
      for number in core..count by workers {
        size = min(batch_size, packets - number * batch_size)
        relay.in_turn(Drawing, 0, number, (edit drawing) => drawing.draw(size, edit draft))
        relay.in_turn(Spacing, 0, number, (edit clocks) => clocks.space_out(edit draft))
        for lane, load in Load.all {
          draft.copy_to(load, edit batch)
          _ = rig.police(lane, number, batch)
        }
      }
    })

    List.filled_by(traces, lane => rig.finish(lane, contract, packets))
  }
}
