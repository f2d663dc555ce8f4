// A pipe's wear, summary by summary.
import ./joining { Part }
import ./period { Period }
import ./rainflow { Tally }
import ./wear { Table, Weight }

// What happened from the previous summary's end, or the first one's start, to this one's end.
pub data Row { from: Moment, up_to: Moment, in_gaps: Duration, added: F64, total: F64 }

pub fn Row.watched(self) -> Duration { @up_to - @from - @in_gaps }

// One row for each part, in order of time. `joined` is the period of their join.
pub fn rows(parts: [Part], joined: Period, weights: Table, before: Weight) -> List<Row> {
  rises = weights.rises()
  var found = List<Row>(), tally = Tally(), from = joined.first
  var earlier = weights.weigh(tally)
  for part in joining.by_start(parts) {
    tally.append(part.summary.tally)
    usages = weights.weigh(tally)
    up_to = part.summary.period.last
    found.push(Row {
      from,
      up_to,
      in_gaps: joined.time_in_gaps(from, up_to),
      added: wear.added(earlier, usages, rises),
      total: before + wear.total(usages),
    })

    from = up_to
    earlier = usages
  }

  found
}
