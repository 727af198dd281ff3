// Who is whose parent. A family knows nothing about genes or coats.

// A hare's position in its family's list.
pub type HareId = Size

pub table Sex | subject: Str | possessive: Str | parent: Str | young: Str {
  doe         | "she"        | "her"           | "mother"    | "daughter"
  buck        | "he"         | "his"           | "father"    | "son"
}

pub data Couple { mother: HareId, father: HareId }

// Generations count from 0. A hare that came from outside the family has no parents on the chart.
pub data Hare { sex: Sex, generation: Size, parents: Couple? }

pub data Litter { parents: Couple, young: List<HareId> }

// A family is a tree, in which relatives never mate. The solver and the layout both rely on that.
pub type Family { pub readonly hares: List<Hare> }
  // It starts with its founder.
  claim @hares.size > 0 and @hares[0].generation == 0

  // A mother is a doe and a father is a buck, and both are listed before their young.
  claim every id, hare in @hares {
    if hare.parents is some(couple) {
      couple.mother < id
        and couple.father < id
        and is_parent(@hares[couple.mother], :doe, hare)
        and is_parent(@hares[couple.father], :buck, hare)
    }
  }

  // One of each couple comes from outside the family, and is listed just before their young.
  claim every id, hare in @hares {
    if hare.parents is some(couple) {
      @hares[newcomer(couple)].parents is none
        and every sibling in newcomer(couple) + 1..id { @hares[sibling].parents == hare.parents }
    }
  }

  // A hare only comes from outside to be a mate, so the family is in one piece.
  claim every id in 1..@hares.size {
    if @hares[id].parents is none {
      @hares.get(id + 1)?.parents is some(couple) and newcomer(couple) == id
    }
  }

  // No hare has two mates.
  claim every one in @hares {
    every other in @hares {
      if one.parents is some(couple) and other.parents is some(others) {
        (couple.mother == others.mother) == (couple.father == others.father)
      }
    }
  }

const doe_names: List<Text> = """
  Aster Bryony Clover Daisy Elsie Fern Gilly Holly Iris Juniper Kit Lily Myrtle Nettle Orla Poppy
  Queenie Rosie Sorrel Tansy Una Vetch Willow Xanthe Yarrow Zinnia
  """.words()
  .map(name => Text(name))

const buck_names: List<Text> = """
  Acorn Bramble Conker Dock Elder Finch Gorse Hob Ivo Jack Kestrel Larch Moss Ned Otto Pip
  Quill Rowan Sedge Teasel Ulric Victor Wick Xavier Yew Zeke
  """.words()
  .map(name => Text(name))

pub fn Sex.opposite(self) -> Sex {
  if self is :doe { :buck } else { :doe }
}

pub fn Couple.parent(self, sex: Sex) -> HareId {
  if sex is :doe { @mother } else { @father }
}

pub fn Litter.members(self) -> List<HareId> { [@parents.mother, @parents.father] + @young }

// It has at least one young hare, and they all have its parents. Other young may be left out.
pub fn Litter.is_part_of(self, family: Family) -> Bool {
  @young.size > 0
    and @young.all(id => id < family.hares.size and family.hares[id].parents == some(@parents))
}

pub fn Family.new(founder: Sex) -> Family {
  Family { hares: [Hare { sex: founder, generation: 0, parents: none }] }
}

pub fn Family.ids(self) -> List<HareId> {
  claim result.size == @hares.size and every id in 0..result.size { result[id] == id }
  claim every id: HareId { result.has(id) == (id < @hares.size) }

  List.filled_by(@hares.size, id => id)
}

// Adds a mate for `parent`, and then their young. A hare has only one litter.
pub fn Family.add_litter(edit self, parent: HareId, young: [Sex]) {
  require parent < @hares.size and young.size > 0
  proved require not has_litter(self, parent)
  claim @hares.size > (old @hares).size and @hares[..(old @hares).size] == old @hares
  claim every id in (old @hares).size..@hares.size {
    if @hares[id].parents is some(couple) {
      link(couple) == parent and newcomer(couple) == (old @hares).size
    }
  }

  Hare { sex, generation, .. } = @hares[parent]
  mate = @hares.size
  @hares.push(Hare { sex: sex.opposite(), generation, parents: none })
  parents = match sex {
    :doe => Couple { mother: parent, father: mate }
    :buck => Couple { mother: mate, father: parent }
  }

  @hares.append(young.map(each => Hare { sex: each, generation: generation + 1, parents }))
}

// A litter comes after the one that its parent was born in.
pub fn Family.litters(self) -> List<Litter> {
  claim are_litters_of(self, result) and reach(result) == @hares.size

  var litters = List<Litter>()
  for id, hare in @hares {
    invariant are_litters_of(self, litters)
    invariant reach(litters)
      == if id > 1 and @hares[id - 1].parents is none { id - 1 } else { max(id, 1) }

    parents = hare.parents else continue
    if litters.size > 0 and litters[litters.size - 1].parents == parents {
      litters[litters.size - 1].young.push(id)
    } else {
      litters.push(Litter { parents, young: [id] })
    }
  }

  litters
}

// Names go down the chart in alphabetical order, so that a hare is easy to find. After Z they start
// again, with a number.
pub fn Family.name(self, id: HareId) -> Text {
  names = if @hares[id].sex is :doe { doe_names } else { buck_names }
  name = names[id % names.size]
  if id < names.size { name } else { "{name} {id / names.size + 1}" }
}

// They're in the key's order, with no repeat.
pub spec fn is_in_order(ids: [HareId]) -> Bool {
  every later in 0..ids.size {
    every earlier in 0..later { ids[earlier] < ids[later] }
  }
}

pub spec fn has_litter(family: Family, id: Int) -> Bool {
  any hare in family.hares {
    hare.parents is some(couple) and (couple.mother == id or couple.father == id)
  }
}

spec fn is_parent(parent: Hare, sex: Sex, young: Hare) -> Bool {
  parent.sex == sex and parent.generation + 1 == young.generation
}

// The parent that joins the couple's litter to the hares that are listed before it.
pub spec fn link(couple: Couple) -> Int { min(couple.mother, couple.father) }

// The parent that came from outside the family.
pub spec fn newcomer(couple: Couple) -> Int { max(couple.mother, couple.father) }

// The position after the litter's last young.
pub spec fn end_of(litter: Litter) -> Int { newcomer(litter.parents) + 1 + litter.young.size }

// How many hares these litters account for, with the founder.
pub spec fn reach(litters: [Litter]) -> Int {
  if litters.size == 0 { 1 } else { end_of(litters[litters.size - 1]) }
}

// They're the family's first litters, in order. Each shares only its link with those before it.
pub spec fn are_litters_of(family: Family, litters: [Litter]) -> Bool {
  every at, litter in litters {
    is_litter_of(family, litter)
      and newcomer(litter.parents) == reach(litters[..at])
      and every earlier in 0..at { end_of(litters[earlier]) <= newcomer(litter.parents) }
  }
}

pub spec fn is_litter_of(family: Family, litter: Litter) -> Bool {
  link(litter.parents) < newcomer(litter.parents)
    and end_of(litter) <= family.hares.size
    and family.hares[newcomer(litter.parents)].parents is none
    and litter.young.size > 0
    and every at, id in litter.young {
      id == newcomer(litter.parents) + 1 + at and family.hares[id].parents == some(litter.parents)
    }
}
