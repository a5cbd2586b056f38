// Finds which statements match one on a list, without comparing them with each of its entries.
part of apart

// The statements on a list, with keys and labels numbered so that they can be put in order.
type Patterns<K: Key + Copy + Owned, L: Key + Copy + Owned> {
  keys: Set<K>,
  labels: Set<L>,
  forms: Set<Form>,
}

// Two statements match if they have the same form. Its pairs and labels are in ascending order, and
// no label is repeated.
type Form = same(Size, Size) | different(Size, Size) | one_of(Size, List<Size>)

fn Patterns.of(statements: [Statement<K, L>]) -> Patterns<K, L> {
  var patterns = Patterns { keys: Set<K>(), labels: Set<L>(), forms: Set() }
  for statement in statements { patterns.add(statement) }
  patterns
}

fn Patterns.add(edit self, statement: Statement<K, L>) {
  match statement {
    :same(a, b) | :different(a, b) => {
      @keys.add(a)
      @keys.add(b)
    }
    :one_of(key, labels) => {
      @keys.add(key)
      @labels.extend(labels)
    }
  }

  @forms.put(@form(statement) else panic("its keys and labels have just been numbered"))
}

// Returns the number of the pattern that a statement matches, if any. Entries on the list that
// match each other are one pattern.
fn Patterns.find(self, statement: Statement<K, L>) -> Size? {
  @forms.position(try @form(statement))
}

// Returns none if the statement names a key or a label that the list doesn't.
fn Patterns.form(self, statement: Statement<K, L>) -> Form? {
  match statement {
    :same(a, b) | :different(a, b) => {
      first = try @keys.position(a)
      second = try @keys.position(b)
      (low, high) = (min(first, second), max(first, second))
      if statement is :same(_, _) { :same(low, high) } else { :different(low, high) }
    }
    :one_of(key, labels) => :one_of(try @keys.position(key), try @label_numbers(labels))
  }
}

fn Patterns.label_numbers(self, labels: [L]) -> List<Size>? {
  var numbers = List<Size>()
  for label in labels { numbers.push(try @labels.position(label)) }
  numbers.sort()
  numbers.dedup()
  numbers
}
