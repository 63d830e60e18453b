// What each variable holds now, and where that value came from.

import bytes { Bytes }
import ./blocks { BlockKey }
import ./claims/meaning { value_of }
import ./claims/recording

// The host's number for a value, such as a count of writes or a hash of its contents.
pub type Version = Int

// A host that counts writes starts again when its kernel does, so a version only identifies a value
// within one session. A block that removes a variable writes none.
pub data Write { by: BlockKey, session: Int, version: Version? }

// What a variable holds, or what a run found in it. A value is from `outside` if no reported run
// produced it.
//
// Three shapes have no version, and saved texts hold all of them. `:unset` and a block's removal
// both mean undefined, and no answer tells them apart. `:outside(none)` is disputed instead. So ask
// `is_undefined` or `is_disputed`, and don't go by whether there's a version.
pub type Value = unset | outside(Version?) | written(Write)

pub fn Value.version(self) -> Version? {
  // Other claims call this, so a slip here would otherwise change them along with the code.
  claim result == recording.version_of(self)

  match self {
    :unset => none
    :outside(version) => version
    :written(write) => write.version
  }
}

pub fn Value.is_undefined(self) -> Bool {
  match self {
    :unset => true
    :outside(_) => false
    :written(write) => write.version is none
  }
}

// Whether this is the record of a run that found the variable undefined after it had read or
// written a value. That read is never valid, even where the variable should be undefined.
pub fn Value.is_disputed(self) -> Bool { self is :outside(none) }

// Returns what goes on record for a read of this value that disagrees with its run's earlier reads
// or writes. Something changed the variable meanwhile, so no block gets the credit.
pub fn Value.after_disagreement(self) -> Value { :outside(@version()) }

// Whether these are the same to a reader, to whom it never matters what left a variable undefined.
pub fn Value.matches(self, other: Value) -> Bool {
  self == other or (@is_undefined() and other.is_undefined())
}

// Whether the variable is defined, and this block gave it the value.
pub fn Value.is_from(self, key: BlockKey) -> Bool {
  self is :written(write) and write.by == key and write.version is not none
}

// Only a handmade save can put a disputed value here.
pub type Memory { pub readonly values: Map<Text, Value> = Map(), pub readonly session: Int = 0 }

pub Memory is Bytes

pub fn Memory.new() -> Memory { Memory {} }

pub fn Memory.get(self, name: Str) -> Value { @values.get(name) else :unset }

pub fn Memory.defined_names(self) -> Set<Text> {
  claim every name: Text {
    result.has(name) == not meaning.is_undefined(value_of(self, name))
  }

  var names = Set<Text>()
  for name, value in @values {
    if not value.is_undefined() { names.add(name) }
  }

  names
}

// Returns the value that a read of this version found. If the variable was thought to hold another
// version, then something changed it without a report, and no block gets the credit.
pub fn Memory.observe(edit self, name: Str, version: Version?) -> Value {
  if @get(name).version() != version { @write_outside(name, version) }
  @get(name)
}

// Observes every variable. Those that aren't listed are undefined.
pub fn Memory.observe_all(edit self, defined: [(Text, Version)]) {
  proved require defined.all_distinct(variable => variable.0)
  claim recording.observes_all(old self, self, defined)

  names = Set.of(defined.map(((name, _)) => name))
  known = @values.keys()
  for done, name in known {
    invariant every other: Text {
      value_of(self, other)
        == if known[..done].has(other) and not names.has(other) {
          recording.value_seen(old self, other, none)
        } else {
          value_of(old self, other)
        }
    }

    if not names.has(name) { _ = @observe(name, none) }
  }

  for done, (name, version) in defined {
    invariant every other: Text {
      recording.is_listed(defined, other)
        or value_of(self, other) == recording.value_seen(old self, other, none)
    }

    invariant every at, listed in defined {
      value_of(self, listed.0)
        == if at < done {
          recording.value_seen(old self, listed.0, listed.1)
        } else {
          value_of(old self, listed.0)
        }
    }

    _ = @observe(name, version)
  }
}

pub fn Memory.write(edit self, name: Str, version: Version?, by: BlockKey) -> Value {
  value = Value.written(Write { by, session: @session, version })
  @values[name] = value
  value
}

pub fn Memory.write_outside(edit self, name: Str, version: Version?) {
  if version is none { @values.swap_remove(name) } else { @values[name] = :outside(version) }
}

pub fn Memory.restart(edit self) {
  @values.clear()
  @session += 1
}
