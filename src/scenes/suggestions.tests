// Which incidents are suggested for each other, and in what order.
import keys
import random
import server/scenarios
import ../main { test_keys, with_staff }
import ./helpers { call, close, each_of, merge, suggested }

with scenarios
with Keys, keys.KeyChecks = test_keys()

test "a witness, a warden and a relative are suggested for each other, best first" {
  with_staff((dora, cora) => {
    _ = call(dora, `"east":2793000,"north":1139000`, people: ["red"], named: "Urs Müller")
    warden = call(dora, `"east":2793300,"north":1139400,"phone":"081 1"`, place: "below piz palu")
    expect warden.int_at("incident.suggestions.0.distance") == 500
    _ = call(dora, people: ["my son"], named: "Mueller Urs", place: "Engadin")
    _ = call(dora, `"phone":"0811"`, place: "Piz Pers")

    expect suggested(dora, 1)
      == ["2 [nearby,same_place,close_in_time]", "3 [same_name,close_in_time]"]
    expect suggested(dora, 4) == ["2 [same_caller,close_in_time]"]
    _ = merge(cora, 1, 2)
    expect suggested(dora, 1) == ["4 [same_caller,close_in_time]", "3 [same_name,close_in_time]"]
  })
}

test "a name or a place is found when it's typed without its special letters" {
  (proper, typed) = each(
    ("Rüegg", "Rueegg"),
    ("Flüela", "Flueela"),
    ("Château-d'Œx", "Chateau d'Oex"),
    ("Søren Łukasz", "Soren Lukasz"),
  )
  with_staff((dora, _) => {
    for word in [proper, typed] { _ = call(dora, people: ["red"], named: word, place: word) }

    expect suggested(dora, 1) == ["2 [same_place,same_name,close_in_time]"]
  })
}

test "a place is found in another, though one is written as a single word" {
  (part, whole) = each(
    ("Eiger", "Eigernordwand"),
    ("Hörnli-Hütte", "Hörnlihütte"),
    ("Hörnli-Hütte", "Hoernlihuette"),
    ("Grau Egg", "Grauegg"),
    ("Eggli", "Blaueggli"),
    ("Höhe", "Passhoehe"),
    ("2970", "P.2970m"),
    ("Au", "Obere Au"),
  )
  with_staff((dora, _) => {
    _ = [call(dora, place: part), call(dora, place: whole)]
    expect suggested(dora, 1) == ["2 [same_place,close_in_time]"]
    expect suggested(dora, 2) == ["1 [same_place,close_in_time]"]
  })
}

test "a place of under four letters, or a person's name, is only found by whole words" {
  (part, whole) = each(
    ("Au", "Lauterbrunnen"),
    ("Alp", "Alpiglen"),
    ("A-l-p", "Alpiglen"),
    ("Baer", "Baerenfalle"),
    ("?!?!", "Eiger"),
  )
  with_staff((dora, _) => {
    for (place, name) in [(part, "Hans-Peter"), (whole, "Hanspeter")] {
      _ = call(dora, people: ["red"], named: name, place: place)
    }

    expect suggested(dora, 1).is_empty() and suggested(dora, 2).is_empty()
  })
}

test "Esel is found in Basel, and Dom isn't found in Domhütte" {
  with_staff((dora, _) => {
    for place in ["Esel", "Basel", "Dom", "Domhütte"] { _ = call(dora, place: place) }
    expect suggested(dora, 1) == ["2 [same_place,close_in_time]"]
    expect suggested(dora, 2) == ["1 [same_place,close_in_time]"]
    expect suggested(dora, 3).is_empty() and suggested(dora, 4).is_empty()
  })
}

// Each list has the ways to type one letter. An e often follows a letter that may be typed with
// one.
const alphabet: List<List<Text>> = [
  ["e", "E"],
  ["e", "é"],
  ["a", "A"],
  ["ö", "oe", "o"],
  ["ü", "UE", "u"],
  ["g", "G"],
  ["7"],
]

// Breaks the letters into words anywhere.
fn any_typing(edit rng: random.Rng, letters: [List<Text>]) -> Text {
  gaps: List<Text> = ["", "", "", " ", "-", "'"]
  letters.map(ways => ways[rng.below(ways.size)] + gaps[rng.below(gaps.size)]).join("")
}

test "any stretch of a place is found in it, wherever either is broken into words" (seed: u32) {
  set_time_limit(2m)
  var rng = random.new(seed)
  whole = List.filled_by(16, _ => alphabet[rng.below(alphabet.size)])
  with_staff((dora, _) => {
    _ = call(dora, place: any_typing(edit rng, whole))
    var found = List<Text>()
    for start in 0..8 {
      // An e isn't always compared, so it doesn't count toward the four.
      part = whole[start..start + 5 + rng.below(5)]
      if part.count(ways => ways[0] != "e") < 4 { continue }
      found.push("{call(dora, place: any_typing(edit rng, part)).int_at("call_id")}")

      // With a letter that the place doesn't have, it's another place.
      var other = copy part
      other.insert(rng.below(part.size + 1), ["z"])
      _ = call(dora, place: any_typing(edit rng, other))
    }

    expect each_of(dora.get("/incidents/1"), "suggestions", "incident_id") == found.reversed()
  })
}

test "nearby is within two kilometers, and what each position may be off by" {
  with_staff((dora, _) => {
    _ = call(dora, `"east":2600000,"north":1200000,"radius":100`, place: "A")
    _ = call(dora, `"east":2602100,"north":1200000`, place: "B")
    _ = call(dora, `"east":2597899,"north":1200000`, place: "C")
    _ = call(dora, `"east":2600000,"north":1210000,"radius":7900`, place: "D")
    expect suggested(dora, 1) == ["2 [nearby,close_in_time]", "4 [nearby,close_in_time]"]
  })
}

test "an incident from over a day before is suggested only while it's open" {
  with_staff((dora, cora) => {
    _ = call(dora, `"received_at":"2027-02-20T12:00:00Z"`)
    _ = call(dora)
    expect suggested(dora, 2) == ["1 [same_place]"]
    _ = close(cora, 1)
    expect suggested(dora, 2).is_empty() and suggested(dora, 1).is_empty()

    // A late call counts from when the accident happened.
    _ = call(dora, `"happened_at":"2027-02-21T12:00:00Z"`)
    _ = call(dora, `"happened_at":"2027-02-21T12:00:01Z"`)
    expect suggested(dora, 1) == ["3 [same_place,close_in_time]"]
    expect suggested(dora, 3).has("1 [same_place,close_in_time]")
  })
}

test "the 20 suggestions with the most reasons are shown, the nearest first among equals" {
  with_staff((dora, _) => {
    _ = call(dora, `"east":2600000,"north":1200000`)

    // Calls 2 to 23 are only nearby, and neither the oldest nor the newest is the nearest.
    by_distance: List<Int> = [
      9, 23, 2, 16, 4, 20, 11, 7, 18, 13, 22, 5, 15, 3, 10, 21, 8, 17, 12, 6, 19, 14,
    ]
    for id in 2..=23 {
      meters = 10 * (by_distance.find(id) else panic("each is listed"))
      _ = call(dora, "\"east\":{2_600_000 + meters},\"north\":1200000", place: "Hut {id}")
    }

    // This one is further off than any, but it's at the same place too.
    _ = call(dora, `"east":2602000,"north":1200000`)
    expect suggested(dora, 1)
      == ["24 [nearby,same_place,close_in_time]"]
        + by_distance[..19].map(id => "{id} [nearby,close_in_time]")
  })
}
