// Chooses the method, and makes the figures that are published.
import csv
import time { YearMonth }
import ./chow_lin { Fit, Model }
import ./finality { FinalQuarter, Request, is_carried, is_settled }
import ./history { Amount, Count, History }
import ./noise { Rho }
import ./proportional { is_at_most_largest_total, is_modest, is_proportional }
import ./published { Published }
import ./series {
  Allocation, Figure, TooLarge, are_shares, keeps_totals, marks_provisional, quarter_spending,
}
import ./tolerance { finals_stay_settled, leave_trifles, leaves_all_it_can, leaves_only_trifles }

pub type Method = chow_lin(Model) | proportional(Reason)

// Why Chow-Lin wasn't used.
pub type Reason = too_few_quarters | negative_month(month: YearMonth, estimate: F64)

// How many months were left as published, that would have changed but for the tolerance.
pub data LeftAsPublished { tolerance: Amount, months: Size }

pub data Release {
  method: Method,
  finals: List<FinalQuarter>,
  figures: List<Figure>,
  left_as_published: LeftAsPublished? = none,
}

// An estimate in whole units, if it's one that can be published.
spec fn whole_units(estimate: F64) -> Amount { estimate.round().to_int(low: 0) else 0 }

// Each quarter that isn't carried over is shared by its rounded estimates, and each later month is
// its rounded estimate.
spec fn follows_estimates(release: Release, history: History, estimates: [F64]) -> Bool {
  (every at, survey in history.surveys {
    is_carried(release.finals, at)
      or are_shares(quarter_spending(release.figures, at), survey.spending, [
        whole_units(estimates[3 * at]),
        whole_units(estimates[3 * at + 1]),
        whole_units(estimates[3 * at + 2]),
      ])
  })
    and every at in 3 * history.surveys.size..release.figures.size {
      release.figures[at].spending == whole_units(estimates[at])
    }
}

// The month at this position isn't carried over, and its estimate rounds to a negative amount.
spec fn switches(fit: Fit, finals: [FinalQuarter], at: Int) -> Bool {
  fit.estimates[at] <= -0.5 and not is_carried(finals, at / 3)
}

// The method switches exactly when there's such a month, and then names the first. Either way, the
// figures that aren't carried over are those of the method that's named.
spec fn follows_fit(release: Release, history: History, fit: Fit) -> Bool {
  release.figures.size == history.months.size
    and fit.estimates.size == history.months.size
    and if any at in 0..fit.estimates.size { switches(fit, release.finals, at) } {
      release.method is :proportional(:negative_month(month, estimate))
        and estimate <= -0.5
        and (any at, activity in history.months {
          activity.month == month
            and fit.estimates[at] == estimate
            and switches(fit, release.finals, at)
            and every earlier in 0..at { not switches(fit, release.finals, earlier) }
        })
        and is_proportional(release.figures, history, release.finals)
    } else {
      release.method is :chow_lin(model)
        and identical(model, fit.model)
        and follows_estimates(release, history, fit.estimates)
    }
}

// No estimate is too large to hold, unless its month is carried over.
spec fn is_in_range(fit: Fit, finals: [FinalQuarter]) -> Bool {
  every at, estimate in fit.estimates { estimate < 9e18 or is_carried(finals, at / 3) }
}

// This goes by the whole units that would be printed, so that a rounding error in a month of 0
// doesn't change the method.
fn is_negative(estimate: F64) -> Bool { estimate <= -0.5 }

// A quarter's rounded estimates can miss its total by a unit, which using them as weights mends.
fn rounded(history: History, estimates: [F64]) -> Allocation {
  require estimates.size == history.months.size
  claim if succeeds { result.fits(history) and result.method is :chow_lin }
  claim if succeeds {
    (every at, weight in result.weights { weight == whole_units(estimates[at]) })
      and every at, amount in result.provisional {
        amount == whole_units(estimates[result.weights.size + at])
      }
  }

  claim fails == estimates.any(estimate => estimate.round().to_int(low: 0) is none)

  var amounts = List<Amount>()
  for at, estimate in estimates {
    amount = estimate.round().to_int(low: 0) else fail TooLarge { month: history.months[at].month }
    amounts.push(amount)
  }

  surveyed = 3 * history.surveys.size
  Allocation {
    method: :chow_lin,
    weights: amounts[..surveyed].map(amount => Count(amount)),
    provisional: amounts[surveyed..],
  }
}

fn fall_back(history: History, reason: Reason, finals: [FinalQuarter]) -> Release {
  proved require finality.fits(finals, history)

  figures = finality.settle(history, finals, proportional.figures(history))
  Release { method: :proportional(reason), finals, figures }
}

fn from_fit(history: History, fit: Fit, finals: [FinalQuarter] = []) -> Release {
  proved require finality.fits(finals, history)
  require fit.estimates.size == history.months.size
  claim if succeeds { follows_fit(result, history, fit) }
  claim if is_modest(history) and is_in_range(fit, finals) { succeeds }
  claim if succeeds { keeps_totals(result.figures, history) }
  claim if succeeds { marks_provisional(result.figures, history) }

  // A carried month's estimate is never published, so it can't switch the method or be too large.
  estimates = List.filled_by(fit.estimates.size, at => {
    if is_carried(finals, at / 3) { 0.0 } else { fit.estimates[at] }
  })

  if estimates.find_where(estimate => is_negative(estimate)) is some(at) {
    return fall_back(history, :negative_month(history.months[at].month, estimates[at]), finals)
  }

  drafts = series.figures(history, rounded(history, estimates))
  Release {
    method: :chow_lin(fit.model),
    finals,
    figures: finality.settle(history, finals, drafts),
  }
}

// Each figure that isn't carried over has the name of the release's method.
spec fn labels_figures(release: Release) -> Bool {
  every at, figure in release.figures {
    is_carried(release.finals, at / 3)
      or figure.method == if release.method is :chow_lin(_) { :chow_lin } else { :proportional }
  }
}

// If `fixed_rho` is none, it's estimated.
pub fn Release.new(history: History, fixed_rho: Rho?, finals: [FinalQuarter] = []) -> Release {
  proved require finality.fits(finals, history)
  claim if succeeds {
    result.finals == finals and is_settled(result.figures, finals)
  }

  claim if succeeds { labels_figures(result) and result.left_as_published is none }
  claim if succeeds { keeps_totals(result.figures, history) }
  claim if succeeds { marks_provisional(result.figures, history) }
  claim if succeeds {
    if history.surveys.size < 5 {
      result.method is :proportional(:too_few_quarters)
        and is_proportional(result.figures, history, finals)
    } else {
      follows_fit(result, history, chow_lin.fit(history, fixed_rho))
    }
  }

  claim if succeeds and result.method is :proportional(_) {
    is_at_most_largest_total(result.figures, history)
  }

  // Only a number that's too large is refused.
  claim if is_modest(history)
      and (history.surveys.size < 5 or is_in_range(chow_lin.fit(history, fixed_rho), finals)) {
    succeeds
  }

  if history.surveys.size < chow_lin.min_quarters {
    return fall_back(history, :too_few_quarters, finals)
  }

  from_fit(history, chow_lin.fit(history, fixed_rho), finals)
}

spec fn changed_months(figures: [Figure], fresh: [Figure]) -> Int {
  range_list(0, min(figures.size, fresh.size))
    .count(at => figures[at].spending != fresh[at].spending)
}

// The release is `fresh` with the right months left as published, and counted.
pub spec fn Release.is_tolerant_of(
  self,
  fresh: Release,
  history: History,
  previous: Published,
  request: Request,
  tolerance: Amount,
) -> Bool {
  identical(@method, fresh.method)
    and @finals == fresh.finals
    and leaves_only_trifles(@figures, fresh.figures, previous, request, tolerance)
    and leaves_all_it_can(@figures, history, fresh.figures, previous, request, tolerance)
    and @left_as_published is some(left)
    and left.tolerance == tolerance
    and left.months == changed_months(@figures, fresh.figures)
}

// Undoes the revisions that are only trifles, and counts them.
pub fn Release.apply_tolerance(
  edit self,
  history: History,
  previous: Published,
  request: Request,
  tolerance: Amount,
) {
  proved require keeps_totals(@figures, history) and marks_provisional(@figures, history)
  proved require finality.are_as_asked(@finals, history, previous, request)
  proved require is_settled(@figures, @finals)
  claim @is_tolerant_of(old self, history, previous, request, tolerance)
  claim keeps_totals(@figures, history) and marks_provisional(@figures, history)
  claim is_settled(@figures, @finals)

  figures = leave_trifles(history, @figures, previous, request, tolerance)
  proof finals_stay_settled(figures, history, @figures, @finals, previous, request, tolerance)
  var months = 0
  for at, figure in figures {
    if figure.spending != @figures[at].spending { months += 1 }
  }

  @figures = figures
  @left_as_published = LeftAsPublished { tolerance, months }
}

spec fn csv_line(figure: Figure) -> [u8] {
  status = match figure.status {
    :surveyed => "surveyed"
    :provisional => "provisional"
    :final => "final"
  }

  name = match figure.method {
    :chow_lin => "chow-lin"
    :proportional => "proportional"
    :unknown => "unknown"
  }

  "{figure.month},{figure.spending},{status},{name}\n".bytes
}

// Each row names the method too, so that a switch shows in a file that's passed on by itself.
pub fn Release.csv_text(self) -> Text {
  claim result == "month,spending,status,method\n" + @figures.flat_map(figure => csv_line(figure))

  var writer = csv.Writer.for_programs(',', line_ending: :lf)
  writer.write_row(["month", "spending", "status", "method"])
  for at, figure in @figures {
    invariant writer.pending_text()
      == "month,spending,status,method\n" + @figures[..at].flat_map(done => csv_line(done))

    writer.write_row([
      "{figure.month}",
      "{figure.spending}",
      figure.status.name,
      figure.method.label,
    ])
  }

  writer.take_text()
}
