// What a query tells a volunteer, and how it's printed.
pub module

import /src/matching/strength { Strength }
import /src/registry/case_reference { CaseReference }
import /src/registry/registry { Bicycle }
import ./findings { printout }

// This leaves out the typed number, because on an exact match that's the registered one.
pub data Answer {
  strength: Strength,
  references: List<CaseReference> = [],
  bicycles: List<Bicycle> = [],
  partly_described: List<CaseReference> = [],  // the cases that have a description withheld
  is_any_case_withheld: Bool = false,
  has_warning: Bool = false,  // that a ? may have fitted an innocent bicycle
}

pub fn Answer.report(self) -> Text {
  claim result.bytes == printout(
    @strength, @references, @bicycles, @partly_described, @is_any_case_withheld, @has_warning,
  )

  by_case = @bicycles.group_by(bicycle => bicycle.reference)
  partly_described = Set.of(@partly_described)
  var report = "{@strength.label}\n"
  for reference in @references {
    report.add(
      case_lines(reference, by_case.get(reference) else [], partly_described.has(reference))
    )
  }

  if @is_any_case_withheld {
    report.add("a case reference is withheld; ask a coordinator\n")
  }

  if @has_warning {
    report.add("part of the number was unreadable; tell the police contact\n")
  }

  report
}

fn case_lines(reference: CaseReference, bicycles: [Bicycle], is_partly_described: Bool) -> Text {
  claim result.bytes
    == "case: {reference}\n".bytes
      + bicycles.flat_map(bicycle => "bicycle: {bicycle.description}\n".bytes)
      + (if is_partly_described {
        "a description is withheld; ask a coordinator\n"
      } else {
        ""
      }).bytes

  var lines = "case: {reference}\n"
  for bicycle in bicycles { lines.add("bicycle: {bicycle.description}\n") }
  if is_partly_described { lines.add("a description is withheld; ask a coordinator\n") }
  lines
}
