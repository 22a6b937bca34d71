// Why a round's batches have each of its findings once, and in order.
part of batches

proof fn batches_join(census: Census, survey: Survey, from: Size, to: Size, batches: [Text]) {
  require from <= to, batches.size == (to - from).ceil_div(batch_findings)
  require every batch, text in batches {
    start = from + batch * batch_findings
    text.bytes == findings_between(census, survey, start, min(start + batch_findings, to))
  }

  decreases batches.size
  claim joined(batches) == findings_between(census, survey, from, to)

  if not batches.is_empty() {
    next = min(from + batch_findings, to)
    batches_join(census, survey, next, to, batches[1..])
    range_list_join(from, next, to)
  }
}
