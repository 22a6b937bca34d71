// Words the findings or the faults on all cores, and keeps them in order.
part proofs/batches

import parallel
import ../census { Census }
import ../faults { Fault }
import ../output { Output }
import ../survey { Survey }
import ./entries { shares_near, word_fault, word_finding }

// Findings are worded in batches. One round of batches is printed while the next is worded.
const batch_findings = 32
const round_findings = 32 * batch_findings

// The findings of the groups at these positions among the flagged ones, each once and in order.
pub spec fn findings_between(census: Census, survey: Survey, from: Int, to: Int) -> [u8] {
  range_list(from, to).flat_map(at => (finding_at(census, survey, at) else "").bytes)
}

// To a proof, this is none if the call wouldn't return.
fn finding_at(census: Census, survey: Survey, at: Int) -> Text? {
  word_finding(at + 1, survey.finding(census, survey.flagged[at]), shares_near(census, survey))
}

pub fn print_findings(edit output: Output, census: Census, survey: Survey) {
  claim output.printed
    == old output.printed + findings_between(census, survey, 0, survey.flagged.size)

  var end = min(round_findings, survey.flagged.size), worded = word_round(census, survey, 0, end)
  while end < survey.flagged.size {
    // Each finding so far has been printed, or is about to be.
    invariant output.printed + joined(worded)
      == old output.printed + findings_between(census, survey, 0, end)

    start = end
    end = min(start + round_findings, survey.flagged.size)
    (_, next) = parallel.both_complete(
      () => print_all(edit output, worded),
      () => word_round(census, survey, start, end),
    )

    worded = next
    proof range_list_join(0, start, end)
  }

  print_all(edit output, worded)
}

pub spec fn joined(texts: [Text]) -> [u8] { texts.flat_map(text => text.bytes) }

pub fn print_all(edit output: Output, texts: [Text]) {
  claim output.printed == old output.printed + joined(texts)

  for text in texts { output.print(text) }
}

// Returns a text for each batch.
fn word_round(census: Census, survey: Survey, from: Size, to: Size) -> List<Text> {
  require from <= to
  claim joined(result) == findings_between(census, survey, from, to)

  batches = parallel.filled_by((to - from).ceil_div(batch_findings), batch => {
    start = from + batch * batch_findings
    word_batch(census, survey, start, min(start + batch_findings, to))
  })

  proof batches_join(census, survey, from, to, batches)
  batches
}

fn word_batch(census: Census, survey: Survey, from: Size, to: Size) -> Text {
  claim result.bytes == findings_between(census, survey, from, to)

  shares = shares_near(census, survey)
  var out: Text = ""
  for at in from..to {
    invariant out.bytes == findings_between(census, survey, from, at)

    // With the wrong line ending, the only finding has the whole capture, so don't copy the first.
    text = word_finding(at + 1, survey.finding(census, survey.flagged[at]), shares)
    if at == from { out = text } else { out.add(text) }
  }

  out
}

pub fn word_faults(found: [Fault], census: Census, survey: Survey) -> List<Text> {
  claim result.size == found.size
  claim every at, text in result {
    text == word_fault(at + 1, found[at], census, survey, shares_near(census, survey))
  }

  shares = shares_near(census, survey)
  parallel.filled_by(found.size, at => word_fault(at + 1, found[at], census, survey, shares))
}
