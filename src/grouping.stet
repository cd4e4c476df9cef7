// Sorts answers into groups by their keys.
import ./group_key { GroupKey }
import ./key_table { KeyTable }

pub data Group {
  key: GroupKey,
  landmark: Size?,           // This is the position of the first landmark that has the key.
  members: List<Size> = [],  // These are positions in the list of answers, in order.
}

pub spec fn appearances(groups: [Group], position: Int) -> Int {
  groups.sum(group => group.members.count(member => member == position))
}

pub spec fn has_own_members(group: Group, answers: [GroupKey?]) -> Bool {
  every member in group.members { member < answers.size and answers[member] == group.key }
}

// Landmarks are keys that mean something, such as the model answer's. They label a group, but
// aren't members of it. An answer with no key joins no group.
//
// The largest group comes first, and groups of one size are in the order of their first members.
pub fn group(landmarks: [GroupKey], answers: [GroupKey?]) -> List<Group> {
  // An answer with a key is in the groups exactly once, and one without a key isn't in any.
  claim every position, answer in answers {
    appearances(result, position) == Int(answer is not none)
  }

  // Each member has its group's key, and no other group has that key.
  claim every group in result { has_own_members(group, answers) }
  claim every key: GroupKey { result.count(group => group.key == key) <= 1 }

  claim every group in result { group.landmark == landmarks.find(group.key) }
  claim every group in result { group.members.size > 0 }
  claim every i in 1..result.size { result[i - 1].members.size >= result[i].members.size }

  // groups[i] is the group for table.keys[i].
  var table = KeyTable.new(landmarks.size + answers.size), groups = List<Group>()
  for position, key in landmarks {
    invariant groups.map(group => group.key) == table.keys
    invariant every group in groups {
      group.members.is_empty() and group.landmark == landmarks.find(group.key)
    }

    invariant every filed in landmarks[..position] { table.keys.has(filed) }

    if table.file(key) == groups.size { groups.push(Group { key, landmark: position }) }
  }

  for position, answer in answers {
    invariant groups.map(group => group.key) == table.keys
    invariant every group in groups {
      has_own_members(group, answers) and group.landmark == landmarks.find(group.key)
    }

    invariant every filed in landmarks { table.keys.has(filed) }
    invariant every i in 0..answers.size {
      appearances(groups, i) == Int(i < position and answers[i] is not none)
    }

    key = answer else continue
    number = table.file(key)
    if number == groups.size { groups.push(Group { key, landmark: none }) }
    groups[number].members.push(position)
  }

  prove every key: GroupKey { groups.count(group => group.key == key) <= 1 } by {
    counted_once(groups, key)
  }

  groups.retain(group => not group.members.is_empty())
  groups.sort_by(group => (-group.members.size, group.members[0]))
  groups
}

proof fn counted_once(groups: [Group], key: GroupKey) {
  require every i in 0..groups.size {
    every j in 0..i { groups[i].key != groups[j].key }
  }

  claim groups.count(group => group.key == key) <= 1
}
