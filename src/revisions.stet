// What has changed since the previous release.
import ./calendar { month_serial }
import ./published { Published }
import ./series { Figure }

// `after` is none if the new release doesn't have that month.
pub data Revision { before: Figure, after: Figure? }

pub data Comparison { revisions: List<Revision>, unchanged: Int, added: Int }

// The release has that month, with the same spending and status, by whatever method.
spec fn repeats(release: Published, figure: Figure) -> Bool {
  any own in release.figures {
    own.month == figure.month and own.spending == figure.spending and own.status == figure.status
  }
}

pub fn is_revised(before: Figure, after: Figure?) -> Bool {
  now = after else return true
  now.spending != before.spending or now.status != before.status
}

// A month is revised if its spending or its status differs, or it has gone.
pub fn compare(previous: Published, current: Published) -> Comparison {
  // Nothing changes or disappears unannounced.
  claim every figure in previous.figures {
    repeats(current, figure) or any revision in result.revisions { revision.before == figure }
  }

  // Each revision is a real one, and quotes both releases correctly.
  claim every revision in result.revisions {
    previous.figures.has(revision.before)
      and if revision.after is some(after) {
        current.figures.has(after)
          and after.month == revision.before.month
          and (after.spending != revision.before.spending or after.status != revision.before.status)
      } else {
        every figure in current.figures { figure.month != revision.before.month }
      }
  }

  // The revisions are in calendar order, so none comes twice.
  claim every at in 1..result.revisions.size {
    month_serial(result.revisions[at - 1].before.month)
      < month_serial(result.revisions[at].before.month)
  }

  claim result.unchanged == previous.figures.count(figure => repeats(current, figure))
  claim result.revisions.size + result.unchanged == previous.figures.size
  claim result.added == current.figures.count(
    figure => not previous.figures.any(before => before.month == figure.month)
  )

  pairs = previous.figures.map(before => Revision { before, after: current.get(before.month) })
  revisions = pairs.filter(pair => is_revised(pair.before, pair.after))
  Comparison {
    unchanged: pairs.size - revisions.size,
    added: current.figures.count(figure => previous.get(figure.month) is none),
    revisions,
  }
}
