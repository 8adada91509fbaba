// Each need's share of each quality of hay, as a schedule uses it up. A herd eats its own share
// first. After that it may have any hay that suits it, apart from the shares of needier herds.
import ./hay { Need, Stack }
import ./nutrition { Quality, Stage }
import ./weights { Balance, Pounds }

// Some hay of one quality.
pub data Lot { quality: Quality, pounds: Pounds }

pub fn Lot.takes_in(self, stack: Stack) -> Bool { stack.analysis?.quality == @quality }

pub type Share = Lot where it.pounds > 0

pub type Shares {
  own: Map<Need, List<Share>> = Map(),

  // What the herds at or below a stage may still take. With no entry, there's no limit.
  room: Map<(Quality, Stage), Balance> = Map(),
}

pub fn Shares.new() -> Shares { Shares {} }

// `takers` has the pounds of the lot that go to each need.
pub fn Shares.divide(edit self, lot: Lot, takers: [(Need, Pounds)]) {
  for (need, pounds) in takers {
    @own.get_or_insert(need, []).push(Lot { ..lot, pounds })
    for stage in Stage.all {
      if stage.is_below(need.stage) {
        @room.get_or_insert((lot.quality, stage), lot.pounds) -= pounds
      }
    }
  }
}

pub fn Shares.left_for(self, need: Need) -> [Share] { @own.get(need) else [] }

// What the herds at a need's stage may still take of a stack's quality, if that's limited.
fn Shares.room_for(self, stack: Stack, need: Need) -> Balance? {
  @room.get((try stack.analysis?.quality, need.stage))
}

pub fn Shares.has_room(self, stack: Stack, need: Need) -> Bool {
  (@room_for(stack, need) else return true) > 0
}

// How much of the `wanted` pounds a herd may take before it has to choose again.
pub fn Shares.allowed(self, stack: Stack, need: Need, wanted: Pounds) -> Pounds {
  require @has_room(stack, need) and wanted > 0
  claim 0 < result <= wanted

  own = @left_for(need).first_where(lot => lot.takes_in(stack))?.pounds else wanted
  room = @room_for(stack, need) else wanted
  min(room, min(own, wanted))
}

pub fn Shares.use_up(edit self, stack: Stack, need: Need, pounds: Pounds) {
  @add_room(stack, need, -pounds)
  edit lots = @own.get(need) else return
  at = lots.find_where(lot => lot.takes_in(stack)) else return
  left = lots[at].pounds - pounds
  if left > 0 { lots[at] = Lot { ..lots[at], pounds: left } } else { _ = lots.remove(at) }
}

// Changes each limit that applies to a need.
pub fn Shares.add_room(edit self, stack: Stack, need: Need, pounds: Balance) {
  if @room.is_empty() { return }
  quality = stack.analysis?.quality else return
  for stage in Stage.all {
    if stage.is_below(need.stage) { continue }
    if edit @room.get((quality, stage)) is some(room) { room += pounds }
  }
}
