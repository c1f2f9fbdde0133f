// Adding, renaming and removing scribes.
part of house

pub data HasMark { mark: Mark }

// A scribe who was removed gets their marks back, however the name is typed this time.
pub fn House.add_scribe(edit self, name: Str) {
  claim fails == (old @scribes).any(other => is_same_name(other, name))
  claim if succeeds { @scribes == old @scribes + [name] } else { identical(self, old self) }
  claim @begun.size == (old @begun).size and every i, was in old @begun {
    is_theirs = succeeds and is_same_name(was.scribe, name)
    @begun[i] == if is_theirs { Mark { ..was, scribe: name } } else { was }
  }

  if @scribes.any(other => is_same_name(other, name)) { fail NameTaken {} }
  @scribes.push(name)
  for edit mark in @begun {
    if is_same_name(mark.scribe, name) { mark.scribe = name }
  }
}

// He keeps his marks. He can't have a name under which a removed scribe still has any.
// He's chosen by his place in the list, since a copy that was edited by hand may repeat a name.
pub fn House.rename_scribe(edit self, place: Size, name: Str) {
  require place < @scribes.size
  spec is_new = name != (old @scribes)[place]
  spec is_name_taken = any i in 0..(old @scribes).size {
    i != place and is_same_name((old @scribes)[i], name)
  }

  spec is_name_marked = any mark in old @begun {
    not (old @scribes).has(mark.scribe) and is_same_name(mark.scribe, name)
  }

  claim fails == (is_new and (is_name_taken or is_name_marked))
  claim if fails or not is_new { identical(self, old self) }
  claim identical(self, House { ..old self, scribes: @scribes, begun: @begun })
  claim @scribes.size == (old @scribes).size and every i, was in old @scribes {
    @scribes[i] == if succeeds and i == place { name } else { was }
  }

  claim @begun.size == (old @begun).size and every i, was in old @begun {
    is_his = (old @scribes).find(was.scribe) == place
    @begun[i] == if succeeds and is_new and is_his { Mark { ..was, scribe: name } } else { was }
  }

  // Two scribes share a name only if both had those names already.
  claim every i in 0..@scribes.size {
    every j in 0..i {
      if is_same_name(@scribes[i], @scribes[j]) {
        @scribes[i] == (old @scribes)[i] and @scribes[j] == (old @scribes)[j]
      }
    }
  }

  // No scribe gains or loses a begun booklet. A plan finds him by the name in its mark.
  claim every i, was in old @begun {
    @scribes.find(@begun[i].scribe) == (old @scribes).find(was.scribe)
  }

  former = copy @scribes[place]
  if name == former { return }

  for i, other in @scribes {
    if i != place and is_same_name(other, name) { fail NameTaken {} }
  }

  left =
    @begun.first_where(mark => not @scribes.has(mark.scribe) and is_same_name(mark.scribe, name))
  if left is some(mark) { fail HasMark { mark } }

  has_the_marks = @scribes.find(former) == place
  @scribes[place] = name
  if has_the_marks {
    @begun =
      @begun.map(mark => if mark.scribe == former { Mark { ..mark, scribe: name } } else { mark })
  }
}

// His marks stay, in case he comes back. If a copy that was edited by hand repeats his name, both
// men go.
pub fn House.remove_scribe(edit self, name: Str) {
  claim @scribes == (old @scribes).filter(other => other != name)

  @scribes.retain(other => other != name)
}
