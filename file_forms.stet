// Tells the two forms of a saved file apart as it's read, so that nothing else has to ask.

part of ripple

type Saved = current(Decisions) | older(OldDecisions)

Saved is Json { is_saved = true }

// A file doesn't name its form. Today's has `exceptions`, and the older one has `corrections`.
data SavedFields is Json {
  default_outcome: Text,
  exceptions: List<Exception>?,
  corrections: List<Correction>?,
  approvals: List<Approval>,
} where (exceptions is none) != (corrections is none), "must have exceptions or corrections"

Saved is StandIn {
  fn stand_in(self) -> SavedFields { (copy self).into_fields() }

  fn from_stand_in(take fields: SavedFields) -> Saved? {
    claim result is some(saved) and identical(saved.into_fields(), old fields)

    SavedFields { default_outcome, exceptions, corrections, approvals } = take fields
    if take exceptions is some(list) {
      return :current(Decisions { default_outcome, exceptions: list, approvals })
    }

    :older(OldDecisions { default_outcome, corrections: try corrections, approvals })
  }
}

// `to_json` calls this itself, since `stand_in` has to copy every case.
fn Saved.into_fields(take self) -> SavedFields {
  match take self {
    :current(Decisions { default_outcome, exceptions, approvals }) => SavedFields {
      default_outcome,
      exceptions,
      corrections: none,
      approvals,
    }
    :older(OldDecisions { default_outcome, corrections, approvals }) => SavedFields {
      default_outcome,
      exceptions: none,
      corrections,
      approvals,
    }
  }
}

// What's saved is read back in the same form, with nothing changed.
pub proof fn saved_form_is_kept(rules: Rules) {
  spec saved = Saved.current(rules.decisions())

  claim identical(Saved.from_stand_in(saved.into_fields()), saved)
}
