// Who is whose parent. A family knows nothing about genes or coats.

// A hare's position in its family's list.
pub type HareId = Size

pub table Sex | subject: Str | possessive: Str | parent: Str | young: Str {
  doe         | "she"        | "her"           | "mother"    | "daughter"
  buck        | "he"         | "his"           | "father"    | "son"
}

pub data Couple { mother: HareId, father: HareId }

// Generations count from 0. A hare that came from outside the family has no parents on the chart.
pub data Hare { sex: Sex, generation: Size, parents: Couple? }

pub data Litter { parents: Couple, young: List<HareId> }

// A family only grows by `add_litter`, which brings in a new mate each time. So it's a tree, with
// no matings between relatives, and the solver and the layout both rely on that.
pub type Family { pub readonly hares: List<Hare> }
  // Parents are listed before their young.
  claim every id, hare in @hares {
    if hare.parents is some(couple) { couple.mother < id and couple.father < id }
  }

const doe_names: List<Text> = """
  Aster Bryony Clover Daisy Elsie Fern Gilly Holly Iris Juniper Kit Lily Myrtle Nettle Orla Poppy
  Queenie Rosie Sorrel Tansy Una Vetch Willow Xanthe Yarrow Zinnia
  """.words()
  .map(name => Text(name))

const buck_names: List<Text> = """
  Acorn Bramble Conker Dock Elder Finch Gorse Hob Ivo Jack Kestrel Larch Moss Ned Otto Pip
  Quill Rowan Sedge Teasel Ulric Victor Wick Xavier Yew Zeke
  """.words()
  .map(name => Text(name))

pub fn Sex.opposite(self) -> Sex {
  if self is :doe { :buck } else { :doe }
}

pub fn Couple.parent(self, sex: Sex) -> HareId {
  if sex is :doe { @mother } else { @father }
}

pub fn Litter.members(self) -> List<HareId> { [@parents.mother, @parents.father] + @young }

pub fn Family.new(founder: Sex) -> Family {
  Family { hares: [Hare { sex: founder, generation: 0, parents: none }] }
}

pub fn Family.ids(self) -> List<HareId> {
  claim result.size == @hares.size and every id in 0..result.size { result[id] == id }

  List.filled_by(@hares.size, id => id)
}

// Adds a mate for `parent`, and then their young. A hare has only one litter.
pub fn Family.add_litter(edit self, parent: HareId, young: [Sex]) {
  require parent < @hares.size and young.size > 0
  require not @hares.any(hare => hare.parents?.parent(@hares[parent].sex) == parent)

  Hare { sex, generation, .. } = @hares[parent]
  mate = @hares.size
  @hares.push(Hare { sex: sex.opposite(), generation, parents: none })
  parents = match sex {
    :doe => Couple { mother: parent, father: mate }
    :buck => Couple { mother: mate, father: parent }
  }

  @hares.append(young.map(each => Hare { sex: each, generation: generation + 1, parents }))
}

// A litter comes after the one that its parent was born in.
pub fn Family.litters(self) -> List<Litter> {
  claim every litter in result { is_litter_of(self, litter) }

  var litters = List<Litter>()
  for id, hare in @hares {
    parents = hare.parents else continue
    if litters.size > 0 and litters[litters.size - 1].parents == parents {
      litters[litters.size - 1].young.push(id)
    } else {
      litters.push(Litter { parents, young: [id] })
    }
  }

  litters
}

// Names go down the chart in alphabetical order, so that a hare is easy to find. After Z they start
// again, with a number.
pub fn Family.name(self, id: HareId) -> Text {
  names = if @hares[id].sex is :doe { doe_names } else { buck_names }
  name = names[id % names.size]
  if id < names.size { name } else { "{name} {id / names.size + 1}" }
}

pub spec fn is_litter_of(family: Family, litter: Litter) -> Bool {
  litter.parents.mother < family.hares.size
    and litter.parents.father < family.hares.size
    and every id in litter.young {
      id < family.hares.size and family.hares[id].parents == some(litter.parents)
    }
}
