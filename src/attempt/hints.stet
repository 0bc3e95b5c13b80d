// The hints that she has taken.
part of attempt

// Returns how many of the entry's hints she has taken.
pub fn Attempt.hint_level(self, label: Label) -> Size { @hint_levels.get(label) else 0 }

pub fn Attempt.has_hint_left(self, entry: Entry) -> Bool {
  @hint_level(entry.label) < entry.hints.levels()
}

pub fn Attempt.hints_taken(self, entry: Entry) -> List<Text> {
  claim result.size == @hint_level(entry.label)
  claim result == entry.hints.up_to(@hint_level(entry.label))

  entry.hints.up_to(@hint_level(entry.label))
}

pub fn Attempt.take_next_hint(edit self, entry: Entry) {
  require @has_hint_left(entry)
  claim every label: Label {
    @hint_level(label) == (old self).hint_level(label) + if label == entry.label { 1 } else { 0 }
  }

  claim @is_within_one_hint_of(old self)

  @hint_levels[entry.label] = @hint_level(entry.label) + 1
  @end_pass(entry.label)
}

// Returns whether one request may take her hints from those in `earlier` to these.
pub fn Attempt.is_within_one_hint_of(self, earlier: Attempt) -> Bool {
  earlier.hint_levels.all((label, level) => @hint_level(label) >= level)
    and @hint_levels.values().sum() <= earlier.hint_levels.values().sum() + 1
}
