// The arithmetic of stretching, for claims: how far each button can stretch, and so what its share
// of the spare room is. stretching.stet has the code that's proved to agree with it.
part of description

// How much the command at this position can stretch, in a bar that has given nothing up.
pub spec fn Group.max_stretch_at(self, at: Int) -> Int {
  command = @commands.get(at) else return 0
  large = command.large else return 0
  widest = command.widest else return 0
  if @can_show(:large, at) and widest > large { widest - large } else { 0 }
}

// How much the first few commands can stretch in all.
pub spec fn Group.max_stretch_before(self, count: Int) -> Int {
  claim result >= 0
  claim if every command in @commands { command.widest is none } { result == 0 }

  if count <= 0 { 0 } else { @max_stretch_before(count - 1) + @max_stretch_at(count - 1) }
}

pub spec fn Group.max_stretch(self) -> Int { @max_stretch_before(@commands.size) }

// What the command at this position takes of the spare room, after those to its left.
pub spec fn Group.share_at(self, at: Int, spare: Int) -> Int {
  min(max(spare - @max_stretch_before(at), 0), @max_stretch_at(at))
}

// What it takes of the spare room in all.
pub spec fn Group.share(self, spare: Int) -> Int { min(max(spare, 0), @max_stretch()) }

// How much the first few groups can stretch in all.
pub spec fn max_stretch_of(groups: [Group], count: Int) -> Int {
  claim result >= 0

  if 0 < count <= groups.size {
    max_stretch_of(groups, count - 1) + groups[count - 1].max_stretch()
  } else {
    0
  }
}

// What the groups to its left leave of the spare room for the group at this position. It's negative
// if they could have taken more than there is.
pub spec fn room_left_for(groups: [Group], at: Int, spare: Int) -> Int {
  spare - max_stretch_of(groups, at)
}
