// What the attendant writes each hour: which passages, in what order, and from which facts.
import ./case { Case }
import ./facts
import ./ledger { Citation }
import ./poet { Poet }
import ./stanza { Stanza }

// The stanzas of one paragraph are printed with no gap between them.
pub data Section { title: Text, paragraphs: List<List<Stanza>> }

fn cite(edit poet: Poet, case: Case, citation: Citation) -> Stanza {
  poet.compose("cite.{case.register().name}", facts.citation(citation))
}

fn announcement(edit poet: Poet, case: Case) -> Section {
  stanzas: List<Stanza> = [
    poet.compose("announcement.call"),
    poet.compose("cite.first", facts.citation(case.ledger.citations[0])),
    poet.compose("defect.{case.plot.defect.name}"),
    cite(edit poet, case, case.ledger.citations[1]),
    poet.compose("announcement.close"),
  ]
  Section { title: "Announcement", paragraphs: [stanzas] }
}

fn remark(edit poet: Poet, case: Case) -> Section {
  aside = poet.compose("remark.{case.register().name}", facts.color(case.color()))
  Section { title: "For Office Use Only", paragraphs: [[aside]] }
}

// Writes the notice for the case's latest hour.
pub fn write(edit poet: Poet, case: Case) -> List<Section> {
  [announcement(edit poet, case), remark(edit poet, case)]
}
