// Leaves months as they were published, if they would only move by a trifle.
import ./calendar { quarter_of }
import ./finality { Request }
import ./history { Amount, History }
import ./revisions { Published }
import ./series { Figure }

// The month's published spending if the tolerance covers the change, and otherwise its new one.
fn preferred(figure: Figure, previous: Published, request: Request, tolerance: Amount) -> Amount {
  before = previous.get(figure.month) else return figure.spending
  is_trifle = (figure.spending - before.spending).abs() <= tolerance
  if is_trifle and not request.reopens(quarter_of(figure.month)) {
    before.spending
  } else {
    figure.spending
  }
}

fn total(months: [Amount; 3]) -> i128 { i128(months[0]) + months[1] + months[2] }

// A quarter's total outranks the tolerance, so months only get what's wanted for them if their
// changes cancel out. That takes all three or a pair, since one change alone never does.
fn balanced(fresh: [Amount; 3], wanted: [Amount; 3]) -> [Amount; 3] {
  choices: [[Amount; 3]; 4] = [
    wanted,
    [wanted[0], wanted[1], fresh[2]],
    [wanted[0], fresh[1], wanted[2]],
    [fresh[0], wanted[1], wanted[2]],
  ]
  choices.first_where(choice => total(choice) == total(fresh)) else fresh
}

// The figures to publish, given those that there would be with no tolerance.
pub fn apply(
  history: History,
  fresh: [Figure],
  previous: Published,
  request: Request,
  tolerance: Amount,
) -> List<Figure> {
  wanted = fresh.map(figure => preferred(figure, previous, request, tolerance))
  quarters = List.filled_by(
    history.surveys.size,
    at => balanced(
      [fresh[3 * at].spending, fresh[3 * at + 1].spending, fresh[3 * at + 2].spending],
      [wanted[3 * at], wanted[3 * at + 1], wanted[3 * at + 2]],
    ),
  )

  List.filled_by(fresh.size, at => {
    spending = if at < 3 * quarters.size { quarters[at / 3][at % 3] } else { wanted[at] }
    Figure { ..fresh[at], spending }
  })
}
