// Reads a recorded trace once, and finds what contract it needs. Each question has a lane in a
// relay, so several cores can work on different ones.
import ./batches { Sharing }
import ./fitter { Answer, Fitter, Question }
import ./relay { Relay }
import ./stretch { Offered }

pub data Fitted { offered: Offered, answers: List<(Question, Answer)> }

locked port Fitting = Relay<Fitter>

// Reads standard input if there's no path.
pub fn run(
  path: Path?,
  questions: [Question],
  sharing: Sharing = Sharing {},
  has_header: Bool = false,
) -> Fitted {
  require questions.size > 0

  input = batches.open(path, has_header, sharing)
  with Fitting = relay.of(questions.map(question => Fitter(question))) {
    packets = batches.for_each(input, sharing, (number, batch) => {
      for lane in 0..questions.size {
        relay.in_turn(Fitting, lane, number, (edit fitting) => fitting.add(batch))
      }
    })

    var fitted = Fitted { offered: Offered {}, answers: [] }
    for lane, question in questions {
      finished = relay.finish(Fitting, lane)
      if finished.offered.end.index != packets { panic("every packet is fitted") }

      fitted.offered = finished.offered
      fitted.answers.push((question, finished.answer()))
    }

    fitted
  }
}
