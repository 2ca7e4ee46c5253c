// Undo and redo. Versions are shared and not copied, since the editor's state is copied at each
// key.

pub type History<T: Owned> {
  pub readonly present: Frozen<T>,
  // In both lists, the version that's nearest to the present is last.
  pub readonly past: List<Frozen<T>> = [],
  pub readonly future: List<Frozen<T>> = [],
}

pub fn History.new<T: Owned>(take first: T) -> History<T> { History { present: Frozen.of(first) } }

// Makes `next` the present, as a step of its own.
pub fn History.record(edit self, take next: T) {
  claim identical(@past, old @past + [old @present]) and identical(@present.value, next)

  @past.push(replace(edit @present, Frozen.of(next)))
  @future.clear()
}

// Makes `next` the present, as more of the last step.
pub fn History.amend(edit self, take next: T) {
  claim identical(@past, old @past) and identical(@present.value, next)

  @present = Frozen.of(next)
  @future.clear()
}

// Returns false if there's nothing to undo.
pub fn History.undo(edit self) -> Bool {
  claim result == ((old @past).size > 0)
  claim if result {
    identical(@past + [@present], old @past) and identical(@future, old @future + [old @present])
  } else {
    identical(self, old self)
  }

  earlier = @past.pop() else return false
  @future.push(replace(edit @present, earlier))
  true
}

// Returns false if there's nothing to redo.
pub fn History.redo(edit self) -> Bool {
  claim result == ((old @future).size > 0)
  claim if result {
    identical(@future + [@present], old @future) and identical(@past, old @past + [old @present])
  } else {
    identical(self, old self)
  }

  later = @future.pop() else return false
  @past.push(replace(edit @present, later))
  true
}
