// Sorts answers into groups by their keys.
import ./key_table { KeyTable }
import ./sampling { Key }

pub data Group {
  key: Key,
  landmark: Size?,           // This is the position of the first landmark that has the key.
  members: List<Size> = [],  // These are positions in the list of answers, in order.
}

// Landmarks are keys that mean something, such as the model answer's. They label a group, but
// aren't members of it. An answer with no key joins no group.
//
// The largest group comes first, and groups of one size are in the order of their first members.
pub fn group(landmarks: [Key], answers: [Key?]) -> List<Group> {
  // groups[i] is the group for table.keys[i].
  var table = KeyTable.new(landmarks.size + answers.size), groups = List<Group>()
  for position, key in landmarks {
    if table.file(key) == groups.size { groups.push(Group { key, landmark: position }) }
  }

  for position, answer in answers {
    key = answer else continue
    number = table.file(key)
    if number == groups.size { groups.push(Group { key, landmark: none }) }
    groups[number].members.push(position)
  }

  groups.retain(group => not group.members.is_empty())
  groups.sort_by(group => (-group.members.size, group.members[0]))
  groups
}
