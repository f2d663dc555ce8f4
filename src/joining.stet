// Joins any number of summaries, given in any order.
import ./period { Row }
import ./summary { Refusal, Summary, fits_in_list }

// A summary, and what to call it in a message.
pub data Part { name: Text, summary: Summary }

pub data Conflict { earlier: Part, later: Part, refusal: Refusal }

// Whether two parts are of one sensor, and have no instant in common.
spec fn can_combine(a: Part, b: Part) -> Bool {
  a.summary.sensor == b.summary.sensor
    and (a.summary.period.last < b.summary.period.first
      or b.summary.period.last < a.summary.period.first)
}

spec fn can_all_combine(parts: [Part]) -> Bool {
  every j in 0..parts.size {
    every i in 0..j { can_combine(parts[i], parts[j]) }
  }
}

spec fn are_summaries_of(parts: [Part], blocks: [List<Row>]) -> Bool {
  parts.size == blocks.size
    and every i in 0..parts.size { parts[i].summary.is_summary_of(blocks[i]) }
}

spec fn end_to_end(blocks: [List<Row>]) -> [Row] {
  last = blocks.last() else return []
  end_to_end(blocks[..blocks.size - 1]) + last
}

pub fn by_start(parts: [Part]) -> List<Part> { parts.sorted_by(part => part.summary.period.first) }

pub fn join(parts: [Part]) -> Summary {
  proved require parts.size > 0

  // Overlapping periods and different sensors are refused, and nothing else is.
  claim succeeds == can_all_combine(parts)

  // The result is exactly the summary of one run over all the parts' rows, in order of time.
  claim every blocks: List<List<Row>> {
    if succeeds and are_summaries_of(by_start(parts), blocks) and fits_in_list(end_to_end(blocks)) {
      result.is_summary_of(end_to_end(blocks))
    }
  }

  // It runs from the earliest part's start to the latest one's end.
  claim if succeeds {
    result.period.first == by_start(parts)[0].summary.period.first
      and result.period.last == by_start(parts)[parts.size - 1].summary.period.last
  }

  // It has their sensor, and each of their gaps lies within one of its own.
  claim if succeeds {
    every part in parts {
      part.summary.sensor == result.sensor
        and every gap in part.summary.period.gaps { result.period.has_gap_over(gap.from, gap.to) }
    }
  }

  ordered = by_start(parts)
  var joined = ordered[0].summary
  for at in 1..ordered.size {
    invariant can_all_combine(ordered[..at])
    invariant joined.period.last == ordered[at - 1].summary.period.last
    invariant every i in 0..at {
      ordered[i].summary.sensor == joined.sensor
        and ordered[i].summary.period.last <= joined.period.last
    }

    invariant every i in 0..at {
      every gap in ordered[i].summary.period.gaps { joined.period.has_gap_over(gap.from, gap.to) }
    }

    invariant every blocks: List<List<Row>> {
      if are_summaries_of(ordered, blocks) and fits_in_list(end_to_end(blocks[..at])) {
        joined.is_summary_of(end_to_end(blocks[..at]))
      }
    }

    joined.append(ordered[at].summary) catch refusal {
      fail Conflict { earlier: ordered[at - 1], later: ordered[at], refusal }
    }
  }

  joined
}
