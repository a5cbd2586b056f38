// How statements and failures print.
part of apart

pub Statement<K: Shown, L: Shown> is Shown {
  fn text(self) -> Text {
    match self {
      :same(a, b) => "{a} is the same as {b}"
      :different(a, b) => "{a} is different from {b}"
      :one_of(key, labels) =>
        "{key} is one of [{labels.map(label => label_text(label)).join(", ")}]"
    }
  }
}

pub Refusal<K: Shown, L: Shown> is Shown {
  fn text(self) -> Text {
    problem = match @conflict {
      :separated => "it would join keys that are separated"
      :already_same => "it would split a group"
      :no_label_left => "it would leave no permitted label"
    }

    summary = "can't accept that {@statement}, as {problem}"
    if @because.is_empty() { return summary }
    "{summary}: {@because.map(reason => "{reason}").join("; ")}"
  }
}

pub Unmatched<K: Shown, L: Shown> is Shown {
  fn text(self) -> Text {
    "can't take back that {@statement}, as no such statement stands"
  }
}

pub UnusedLabel<L: Shown> is Shown {
  fn text(self) -> Text {
    "can't retire {label_text(@label)}, as no standing restriction names it"
  }
}

pub NeededLabel<K: Shown, L: Shown> is Shown {
  fn text(self) -> Text {
    label = label_text(@label)
    first = @reasons[0].map(said => "{said}").join("; ")
    summary = "can't retire {label}, as it would leave a group with no permitted label: {first}"
    others = @reasons.size - 1
    if others == 0 { return summary }
    "{summary} (and {others} more {if others == 1 { "group" } else { "groups" }})"
  }
}

const delimiters = ascii_set(`,[]"`)

// Quotes a label that would otherwise read as no label, or as ending somewhere else.
fn label_text<L: Shown>(label: L) -> Text {
  text = "{label}"
  if not text.is_empty() and text.find_in(delimiters) is none { return text }
  escaped = text.replace(`\`, `\\`).replace(`"`, `\"`)
  "\"{escaped}\""
}
