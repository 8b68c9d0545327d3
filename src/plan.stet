// A plan that has been accepted: the frame, its supports and props, its loads and its steps.
part plan/file, plan/specification, plan/resolve, plan/loose_joints

import json { Json }
import math
import ./geometry { Point, Segment }
import ./load { Load, no_load }
import ./names { Directory, Name, NameError, has_no_repeats }
import ./order { Action, takes_out }
import ./point_tree { PointTree }
import ./refusal { Refusal }

// These ranges suit any system of units, and keep every sum, product and ratio finite.
pub type Signed = F64 where -1e30 <= it <= 1e30, "must be from -1e30 to 1e30"
pub type Positive = F64 where 1e-30 <= it <= 1e30, "must be positive, from 1e-30 to 1e30"

pub data Joint { name: Name, x: Signed, y: Signed }

fn Joint.point(self) -> Point { Point { x: @x, y: @y } }

fn segment(from: Joint, to: Joint) -> Segment { Segment { from: from.point(), to: to.point() } }

pub data Member {
  name: Text,
  // Its ends, as positions in the plan's joints.
  from: Size,
  to: Size,
  stiffness: Positive,
  capacity: Load,
  // The size of each force in the intact frame.
  initial_load: Load,
  // A prop isn't part of the intact frame, and only stands once it has been installed.
  is_prop: Bool = false,
}

pub type Plan {
  pub readonly title: Text,
  // Only the joints that are used, so that no other can affect what is shown.
  pub readonly joints: List<Joint>,
  // The joints that stand on the ground, as positions in `joints`.
  pub readonly supports: List<Size>,
  // The frame's own members, and then the props.
  pub readonly members: List<Member>,
  // What each step does, to positions in `members`.
  pub readonly order: List<Action>,
}
  // Nothing goes in or comes out twice. Only a prop is installed, and it isn't removed until then.
  claim every step, action in @order {
    match action {
      :remove(listed) => listed.size > 0 and has_no_repeats(listed) and every at in listed {
        at < @members.size
          and not takes_out(@order[..step], at)
          and (not @members[at].is_prop or @order[..step].has(:install(at)))
      }
      :install(at) =>
        at < @members.size and @members[at].is_prop and not @order[..step].has(:install(at))
    }
  }
  claim every at in @supports { at < @joints.size }
  claim every member in @members {
    if member.is_prop {
      not @supports.is_empty() and identical(member.initial_load, no_load)
    }
  }
  // No prop lies on the ground, where it would take shares and hold nothing up.
  claim every member in @members {
    not (member.is_prop and @supports.has(member.from) and @supports.has(member.to))
  }
  claim every at in 0..@joints.size {
    any member in @members { member.from == at or member.to == at }
  }
  claim every member in @members { member.from < @joints.size and member.to < @joints.size }
  // What looks joined is joined: a joint lies only on the members that have it as an end.
  claim every member in @members {
    every at, joint in @joints {
      if joint.point().lies_on(segment(@joints[member.from], @joints[member.to])) {
        at == member.from or at == member.to
      }
    }
  }
  claim every member in @members {
    member.capacity.is_capacity() and member.initial_load.has_no_negative()
  }

// A plan with no supports says nothing about the ground, so no rule about the ground applies to it.
pub fn Plan.has_supports(self) -> Bool { not @supports.is_empty() }

// For each joint, whether a standing member ends there.
pub fn Plan.reached_joints(self, is_standing: [Bool]) -> List<Bool> {
  proved require is_standing.size == @members.size
  claim result.size == @joints.size
  claim every joint, is_reached in result {
    is_reached == any at, member in @members {
      is_standing[at] and (member.from == joint or member.to == joint)
    }
  }

  var reached = List.filled(@joints.size, false)
  for at, member in @members {
    if is_standing[at] {
      reached[member.from] = true
      reached[member.to] = true
    }
  }

  reached
}

pub fn parse(source: [u8]) -> Plan {
  // A file is accepted exactly when its parts fit together and no joint is loose, and the plan is
  // then the one it gives. Any other fault is reported before a loose joint.
  claim if json.decode_strict<PlanFile>(source) returns file {
    if not file.is_consistent() {
      fails :invalid(_)
    } else if every entry in file.entries() { has_none_loose(entry, file.used()) } {
      succeeds and file.describes(result)
    } else {
      fails :loose_joint(member, joint)
        and is_first_loose(member, joint, file.entries(), file.used())
    }
  } else {
    fails :invalid(_)
  }

  file = json.decode_strict<PlanFile>(source) catch e { fail Refusal.invalid("{e}") }
  resolve(file)
}
