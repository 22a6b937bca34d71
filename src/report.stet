// Puts the results together for the terminal, from the parts in report/.
import ./census { Census }
import ./faults { Fault }
import ./output { Output }
import ./report/batches
import ./report/show { counted }
import ./report/tables
import ./survey { Rules, Survey }

// Lists each shape, with its count as a comment, in the form of an approved list.
pub fn write_shapes<E>(census: Census, add: fn([u8]) fails E) {
  for at in census.by_size() {
    add(census.groups.key_at(at))
    add("  # {census.groups.value_at(at).lines}\n")
  }
}

// Each shape is shown once, either in the table or as a finding.
pub fn print_survey(edit output: Output, census: Census, rules: Rules, survey: Survey) {
  claim output.printed
    == old output.printed
      + tables.summary(census, rules, survey).bytes
      + batches.findings_between(census, survey, 0, survey.flagged.size)
      + last_line(survey).bytes
  claim never uses Stdout except [Output.print]
  claim never uses Output.new

  output.print(tables.summary(census, rules, survey))
  batches.print_findings(edit output, census, survey)
  output.print(last_line(survey))
}

fn last_line(survey: Survey) -> Text { "\n{counted(survey.flagged.size, "finding")}.\n" }

// The same report, with the findings gathered into faults.
pub fn print_faults(edit output: Output, census: Census, rules: Rules, survey: Survey) {
  spec all = faults.find(census, survey)
  claim output.printed
    == old output.printed
      + tables.summary(census, rules, survey).bytes
      + batches.joined(batches.word_faults(all, census, survey))
      + last_fault_line(survey, all).bytes
  claim never uses Stdout except [Output.print]
  claim never uses Output.new

  found = faults.find(census, survey)
  output.print(tables.summary(census, rules, survey))
  batches.print_all(edit output, batches.word_faults(found, census, survey))
  output.print(last_fault_line(survey, found))
}

fn last_fault_line(survey: Survey, found: [Fault]) -> Text {
  "\n{counted(survey.flagged.size, "finding")} in {counted(found.size, "fault")}.\n"
}
