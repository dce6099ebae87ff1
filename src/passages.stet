// What there is to type. Each passage sets awkward words, which slow the rhythm, next to familiar
// ones that invite a sprint.

pub data Passage { title: Text, text: Text }

pub const all: List<Passage> = [
  Passage {
    title: "The Warm-Up",
    text: "Keep one foot on the ground and your dignity somewhere nearby. The hips wobble, the "
      + "elbows zigzag, and there is nothing in the world that you want more than to run.",
  },
  Passage {
    title: "The Last Bus",
    text: "A punctual archaeologist never gallops after the bus. She can see that it is there, and "
      + "that it is the last one, and she approaches with exquisite nonchalance as the doors "
      + "begin to close.",
  },
  Passage {
    title: "Poolside",
    text: "The lifeguard squints, whistle poised, and all of the children know what that means. "
      + "Twelve dripping outlaws shuffle rigidly to the end of the pool, where the ice cream van "
      + "is about to go.",
  },
  Passage {
    title: "Soup for Table Nine",
    text: "Balancing gazpacho, bisque and a quivering rhubarb jelly, the waiter has to be there in "
      + "no time at all. He swerves awkwardly past the aquarium, and then he sees that the other "
      + "door is the one that opens.",
  },
  Passage {
    title: "The Goose",
    text: "Ornithologists advise a dignified withdrawal. Do not look back at the goose, and do not "
      + "let it know that you know. That rhythmic flapping is probably an umbrella, and the gate "
      + "is not as far as you think it is.",
  },
  Passage {
    title: "Closing Time",
    text: "Beyond the sphinx, the onyx sarcophagus and sixty Byzantine mosaics is the one thing "
      + "that you came here to see. The museum shuts in ninety seconds. Every gallery has an "
      + "unblinking custodian, and they have all seen people like you before, and they are "
      + "waiting for it.",
  },
]

// A position in `all`.
pub type Number = Int where 0 <= it < all.size

test "every passage can be typed on a plain keyboard" {
  for passage in all {
    expect passage.text.bytes.all(byte => byte is 'a'..='z' | 'A'..='Z' | ' ' | ',' | '.')
    expect passage.text.words().list().join(" ") == passage.text
  }
}
