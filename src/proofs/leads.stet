// Why the leads of two records miss nothing.
part of leads

spec fn has_fault(leads: [Lead]) -> Bool {
  any lead in leads { lead.target is :fault(_) }
}

spec fn cover_missing(sent: Fields, read: Fields, leads: [Lead]) -> Bool {
  every label, _ in read.required { sent.required.has(label) or has_fault(leads) }
}

spec fn cover_field(field: Id, read: Fields, label: Text, leads: [Lead]) -> Bool {
  reader = read.get(label) else return read.ignores_unknown or has_fault(leads)
  any lead in leads {
    lead.target is :part(_, pair) and pair.sender == field and pair.reader == reader
  }
}

spec fn cover_record(sizes: Shortest, sent: Fields, read: Fields, leads: [Lead]) -> Bool {
  cover_missing(sent, read, leads)
    and (every label, field in sent.required { cover_field(field, read, label, leads) })
    and every label, field in sent.optional {
      not sizes.is_settled(field) or cover_field(field, read, label, leads)
    }
}
