// Which provisional months are too unlike the surveyed ones to be printed without a caution.
import time { YearMonth }
import ./history { Amount }
import ./series { Figure }

// `smallest` and `largest` are of the surveyed months, whether they're final or not.
pub data Scale { smallest: Amount, largest: Amount, outliers: List<YearMonth> }

// This compares it with each surveyed month, and not with the two extremes as the code does.
spec fn is_out_of_scale(figure: Figure, figures: [Figure]) -> Bool {
  figure.status is :provisional
    and ((every other in figures {
      other.status is :provisional or figure.spending > 2 * other.spending
    })
      or every other in figures {
        other.status is :provisional or 2 * figure.spending < other.spending
      })
}

spec fn is_surveyed_amount(amount: Amount, figures: [Figure]) -> Bool {
  any figure in figures {
    figure.status is not :provisional and figure.spending == amount
  }
}

pub fn Scale.new(figures: [Figure]) -> Scale {
  proved require figures.size > 0 and figures[0].status is not :provisional
  claim is_surveyed_amount(result.smallest, figures) and is_surveyed_amount(result.largest, figures)
  claim every figure in figures {
    figure.status is :provisional or result.smallest <= figure.spending <= result.largest
  }

  claim result.outliers
    == figures.filter(figure => is_out_of_scale(figure, figures)).map(figure => figure.month)

  var smallest = figures[0].spending, largest = figures[0].spending
  for figure in figures {
    if figure.status is :provisional { continue }
    smallest = min(smallest, figure.spending)
    largest = max(largest, figure.spending)
  }

  // Doubling could overflow, and halving would round.
  outliers = figures.filter(figure => {
    figure.status is :provisional
      and (figure.spending - largest > largest or figure.spending < smallest - figure.spending)
  })

  Scale { smallest, largest, outliers: outliers.map(figure => figure.month) }
}
