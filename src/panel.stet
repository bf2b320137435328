// A wavefront's lanes are in different rows, so each operand would be gathered a cell at a time.
// It's several times faster to copy a *panel* of the grid to the scratch, transposed so that a
// turn's lanes lie side by side, run some turns there, and copy back what they wrote.

import ./instruction { Address }
import ./lanes { Seat, lane_count }
import ./linear { Span, nearest_quotient }
import ./transpose { Rows, side, transpose }

// The most turns that are run on one copy. The panel, the lines that it came from and the next ones
// all have to fit the first-level cache.
internal const stage_turns = 16

// The most lanes or turns that a panel has beyond those that are run, for their neighbors.
internal const max_halo = 8

// How far apart a panel's turns are in the scratch.
internal const pitch = lane_count + max_halo

internal const panel_size = pitch * (stage_turns + max_halo)

// A step whose operand is this many rows from a panel's leader has none of the panel's cells.
const far_rows = lane_count + max_halo + 1

// The cells of some steps that are near each other, as they're kept from `start` in the scratch.
// The leader has the lowest address, and the others are up to `more_lanes` and `turns` from it.
internal data Panel {
  leader: Size,
  members: List<Member>,
  more_lanes: Int,
  turns: Span,
  start: Size,
}

// A step, and how many lanes and turns its operand is from the leader's.
internal data Member { step: Size, lane: Int, turn: Int }

// The halo has each member, is no wider than it may be, and goes no lower than it has to.
internal spec fn Panel.is_valid(self) -> Bool {
  0 <= @more_lanes <= max_halo
    and @turns.low <= 0 <= @turns.high <= @turns.low + max_halo
    and (every member in @members { 0 <= member.lane <= @more_lanes and @turns.has(member.turn) })
    and (@more_lanes == 0 or any member in @members { member.lane == @more_lanes })
}

// The members are where the panel says, if rows are `across` apart. Any other step that uses their
// grid moves with them, and is far away.
internal spec fn Panel.describes(self, addresses: [Address?], across: Int) -> Bool {
  @is_valid()
    and across >= stage_turns + max_halo
    and addresses.get(@leader) is some(some(first))
    and (every member in @members { is_offset(member, addresses, first, across) })
    and every step in 0..addresses.size { @accounts_for(step, addresses, first, across) }
}

spec fn is_offset(member: Member, addresses: [Address?], first: Address, across: Int) -> Bool {
  addresses.get(member.step) is some(some(address))
    and address.grid == first.grid
    and address.cell.steps == first.cell.steps
    and address.cell.start == first.cell.start + member.lane * across + member.turn
}

spec fn Panel.accounts_for(
  self,
  step: Int,
  addresses: [Address?],
  first: Address,
  across: Int,
) -> Bool {
  if addresses.get(step) is some(some(address)) and address.grid == first.grid {
    address.cell.steps == first.cell.steps
      and ((address.cell.start - first.cell.start).abs() >= far_rows * across
        or any member in @members { member.step == step })
  }
}

// Returns the panel of the steps near one, unless another should lead it or they can't be staged.
internal fn Panel.led_by(leader: Size, addresses: [Address?], across: Int, start: Size) -> Panel? {
  claim if result is some(panel) {
    panel.leader == leader and panel.start == start and panel.describes(addresses, across)
  }

  first = try addresses[leader]
  if across < stage_turns + max_halo { return none }

  var panel = Panel { leader, members: [], more_lanes: 0, turns: Span { low: 0, high: 0 }, start }
  for step, entry in addresses {
    invariant panel.leader == leader and panel.start == start and panel.is_valid()

    address = entry else continue
    if address.grid != first.grid { continue }

    // A cell mustn't be in the scratch twice, or there for one step and in the grid for another.
    if address.cell.steps != first.cell.steps { return none }

    distance = address.cell.start - first.cell.start
    if distance.abs() >= far_rows * across { continue }
    if distance < 0 or (distance == 0 and step < leader) { return none }

    lane = nearest_quotient(distance, across)
    member = Member { step, lane, turn: distance - lane * across }
    panel.members.push(member)
    panel.more_lanes = max(panel.more_lanes, lane)
    panel.turns = panel.turns.including(member.turn)
    if max(panel.more_lanes, panel.turns.width() - 1) > max_halo { return none }
  }

  panel
}

// Where a member's operand is in the scratch, for the first lane and turn.
internal fn Panel.slot_of(self, member: Member) -> Int {
  @start + (member.turn - @turns.low) * pitch + member.lane
}

// Where it is for any lane and turn of those that are run on one copy.
internal spec fn Panel.slot_at(self, member: Member, seat: Seat) -> Int {
  @start + (member.turn - @turns.low + seat.turn) * pitch + member.lane + seat.lane
}

internal spec fn is_staged(seat: Seat, lanes: Int, turns: Int) -> Bool {
  0 <= seat.lane < lanes and 0 <= seat.turn < turns
}

// Two members' operands are one cell in the scratch just when they're one cell in the grid, and
// no other step's operand is that cell. So the stage keeps every clash as it is.
internal proof fn stage_mirrors_grid(
  panel: Panel,
  addresses: [Address?],
  across: Int,
  member: Member,
  seat: Seat,
  other_seat: Seat,
) {
  require panel.describes(addresses, across), panel.members.has(member)
  require is_staged(seat, lane_count, stage_turns), is_staged(other_seat, lane_count, stage_turns)
  claim panel.start <= panel.slot_at(member, seat) < panel.start + panel_size
  claim every other in panel.members {
    (panel.slot_at(member, seat) == panel.slot_at(other, other_seat))
      == is_same_cell(addresses, across, member.step, seat, other.step, other_seat)
  }

  claim every step in 0..addresses.size {
    if is_same_cell(addresses, across, member.step, seat, step, other_seat) {
      any other in panel.members { other.step == step }
    }
  }
}

// Two steps that move together use the same cell, each in its own lane and turn.
spec fn is_same_cell(
  addresses: [Address?],
  across: Int,
  step: Int,
  seat: Seat,
  other: Int,
  other_seat: Seat,
) -> Bool {
  addresses.get(step) is some(some(a))
    and addresses.get(other) is some(some(b))
    and a.grid == b.grid
    and a.cell.start + seat.lane * across + seat.turn
      == b.cell.start + other_seat.lane * across + other_seat.turn
}

// Copies in the cells for so many lanes and turns. `rows` has the leader's, from the first of them.
internal fn Panel.load(
  self,
  rows: Rows,
  lanes: Int,
  turns: Int,
  cells: [F64],
  edit scratch: [F64],
) {
  proved require @is_valid()
    and can_copy(lanes, turns, rows)
    and @start + panel_size <= scratch.size
  proved require rows.at + @turns.low >= 0
  proved require rows.at + (lanes - 1 + @more_lanes) * rows.pitch + turns + @turns.high
    <= cells.size
  claim never panics
  claim every cell in 0..scratch.size {
    @start <= cell < @start + panel_size or identical(scratch[cell], (old scratch)[cell])
  }

  // Each member's slot gets its cell.
  claim every member in @members {
    every seat: Seat {
      if is_staged(seat, lanes, turns) {
        identical(
          scratch.get(@slot_at(member, seat)),
          cells.get(rows.at + (member.lane + seat.lane) * rows.pitch + member.turn + seat.turn),
        )
      }
    }
  }

  (source, target) = (Rows { ..rows, at: rows.at + @turns.low }, Rows { at: @start, pitch })
  transpose(cells, source, edit scratch, target, lanes + @more_lanes, turns + @turns.width() - 1)
}

// Copies a member's cells back. `rows` has where they are, from the first lane and turn.
internal fn Panel.save(
  self,
  member: Member,
  rows: Rows,
  lanes: Int,
  turns: Int,
  scratch: [F64],
  edit cells: [F64],
) {
  proved require @is_valid() and @members.has(member) and can_copy(lanes, turns, rows)
  proved require @start + panel_size <= scratch.size and rows.fit(lanes, turns, cells.size)
  claim never panics

  // The member's own cells get what's in their slots, and no others change.
  claim every cell in 0..cells.size {
    seat = Seat { lane: rows.row_of(cell), turn: rows.column_of(cell) }
    if rows.has(cell, lanes, turns) {
      identical(cells.get(cell), scratch.get(@slot_at(member, seat)))
    } else {
      identical(cells[cell], (old cells)[cell])
    }
  }

  transpose(scratch, Rows { at: @slot_of(member), pitch }, edit cells, rows, turns, lanes)
}

internal spec fn can_copy(lanes: Int, turns: Int, rows: Rows) -> Bool {
  side <= lanes <= lane_count
    and side <= turns <= stage_turns
    and rows.pitch >= stage_turns + max_halo
}
