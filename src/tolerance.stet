// Leaves months as they were published, if they would only move by a trifle.
import ./calendar { quarter_of }
import ./finality { FinalQuarter, Request, are_as_asked, is_reopened, is_settled }
import ./history { Amount, Count, History }
import ./published { Published }
import ./series { Figure, are_shares, keeps_totals, quarter_spending }

// The month's published spending if the tolerance covers the change, and otherwise its new one.
fn preferred(figure: Figure, previous: Published, request: Request, tolerance: Amount) -> Amount {
  before = previous.get(figure.month) else return figure.spending
  is_trifle = (figure.spending - before.spending).abs() <= tolerance
  if is_trifle and not request.reopens(quarter_of(figure.month)) {
    before.spending
  } else {
    figure.spending
  }
}

fn total(months: [Amount; 3]) -> i128 { i128(months[0]) + months[1] + months[2] }

// A quarter's total outranks the tolerance, so months only get what's wanted for them if their
// changes cancel out. That takes all three or a pair, since one change alone never does.
fn balanced(fresh: [Amount; 3], wanted: [Amount; 3]) -> [Amount; 3] {
  choices: [[Amount; 3]; 4] = [
    wanted,
    [wanted[0], wanted[1], fresh[2]],
    [wanted[0], fresh[1], wanted[2]],
    [fresh[0], wanted[1], wanted[2]],
  ]
  choices.first_where(choice => total(choice) == total(fresh)) else fresh
}

// These spec functions use none of the code above. This one says that the month was published at
// this spending, which is close enough to its new figure, and that it isn't reopened.
spec fn may_stay(
  spending: Amount,
  fresh: Figure,
  previous: Published,
  request: Request,
  tolerance: Amount,
) -> Bool {
  (any before in previous.figures { before.month == fresh.month and before.spending == spending })
    and spending - tolerance <= fresh.spending <= spending + tolerance
    and not is_reopened(quarter_of(fresh.month), request)
}

// Each month has its new figure or one that may stay, and nothing else about it changes.
pub spec fn leaves_only_trifles(
  figures: [Figure],
  fresh: [Figure],
  previous: Published,
  request: Request,
  tolerance: Amount,
) -> Bool {
  figures.size == fresh.size and every at, figure in figures {
    figure == Figure { ..fresh[at], spending: figure.spending }
      and (figure.spending == fresh[at].spending
        or may_stay(figure.spending, fresh[at], previous, request, tolerance))
  }
}

spec fn differences(months: [Amount; 3], fresh: [Amount; 3]) -> Int {
  (if months[0] != fresh[0] { 1 } else { 0 })
    + (if months[1] != fresh[1] { 1 } else { 0 })
    + (if months[2] != fresh[2] { 1 } else { 0 })
}

// Every provisional month that may stay does. So do as many of a surveyed quarter's months as in
// any other choice that adds up to its total.
pub spec fn leaves_all_it_can(
  figures: [Figure],
  history: History,
  fresh: [Figure],
  previous: Published,
  request: Request,
  tolerance: Amount,
) -> Bool {
  figures.size == history.months.size
    and fresh.size == history.months.size
    and (every at in 3 * history.surveys.size..figures.size {
      every spending: Amount {
        if may_stay(spending, fresh[at], previous, request, tolerance) {
          figures[at].spending == spending
        }
      }
    })
    and every at, survey in history.surveys {
      own = quarter_spending(fresh, at)
      every other: [Amount; 3] {
        if other[0] + other[1] + other[2] == survey.spending
            and (other[0] == own[0]
              or may_stay(other[0], fresh[3 * at], previous, request, tolerance))
            and (other[1] == own[1]
              or may_stay(other[1], fresh[3 * at + 1], previous, request, tolerance))
            and (other[2] == own[2]
              or may_stay(other[2], fresh[3 * at + 2], previous, request, tolerance)) {
          differences(other, own) <= differences(quarter_spending(figures, at), own)
        }
      }
    }
}

// The figures to publish, given those that there would be with no tolerance.
pub fn leave_trifles(
  history: History,
  fresh: [Figure],
  previous: Published,
  request: Request,
  tolerance: Amount,
) -> List<Figure> {
  proved require keeps_totals(fresh, history)
  claim leaves_only_trifles(result, fresh, previous, request, tolerance)
  claim leaves_all_it_can(result, history, fresh, previous, request, tolerance)
  claim keeps_totals(result, history)

  wanted = fresh.map(figure => preferred(figure, previous, request, tolerance))
  quarters = List.filled_by(
    history.surveys.size,
    at => balanced(
      [fresh[3 * at].spending, fresh[3 * at + 1].spending, fresh[3 * at + 2].spending],
      [wanted[3 * at], wanted[3 * at + 1], wanted[3 * at + 2]],
    ),
  )

  List.filled_by(fresh.size, at => {
    spending = if at < 3 * quarters.size { quarters[at / 3][at % 3] } else { wanted[at] }
    Figure { ..fresh[at], spending }
  })
}

// A correction moves all its months the same way, so their changes never cancel out.
proof fn shares_move_together(shares: [Amount; 3], whole: Amount, published: [Count; 3]) {
  require are_shares(shares, whole, published)
  claim (every at in 0..3 { shares[at] >= published[at] })
    or every at in 0..3 { shares[at] <= published[at] }
}

// So the tolerance doesn't touch a carried quarter, and the rules for final months still hold.
pub proof fn finals_stay_settled(
  figures: [Figure],
  history: History,
  fresh: [Figure],
  finals: [FinalQuarter],
  previous: Published,
  request: Request,
  tolerance: Amount,
) {
  require are_as_asked(finals, history, previous, request) and is_settled(fresh, finals)
  require keeps_totals(fresh, history) and keeps_totals(figures, history)
  require leaves_only_trifles(figures, fresh, previous, request, tolerance)
  claim is_settled(figures, finals)

  prove every at, quarter in finals {
    if quarter.carried is not none { quarter_spending(figures, at) == quarter_spending(fresh, at) }
  } by {
    if quarter.carried is some(months) {
      published: [Count; 3] = [months[0].spending, months[1].spending, months[2].spending]
      shares_move_together(quarter_spending(fresh, at), quarter.survey.spending, published)
    }
  }
}
