// Snapshots that earlier builds saved, in hex. They have to go on opening, so never edit them.
import codec
import ../main { with_server }

// Starts the server on the data that a shutdown left with this snapshot, and plays the scene.
pub fn with_snapshot(hex: [Text], scene: fn()) {
  empty_log = concat(["\n{"-".repeat(62)}\n"])
  snapshot = codec.from_hex(hex.join("")) else panic("the snapshot isn't hex")
  with_server(
    files: [("data/state_machine.0", empty_log[..]), ("data/state_machine.1", snapshot[..])],
    scene,
  )
}

// From the last build without aliases, which saved bare reports. mesa has 26 at spot 340, 21 at
// 2500, 23.5 at 4000 and 19.25 at 4600, and lake has 0 at 100.
pub const before_aliases: List<Text> = [
  "0a".repeat(46),
  "32323530373935353637202332203138380a0a333437343536353239332030205283ff6eb1c978d519906544",
  "6d6573611a20300583ff6eb1c978d5190852446d6573611aa0252683ff6eb1c978d519cc5b446d6573611a00",
  "093d83ff6eb1c978d519324b446d6573611ac0304683ff6eb1c978d500446c616b651aa086010a0a32313834",
  "3231333439362031200a",
]

// From the first build with aliases. Besides those heights, mesa has 9.5 at 1200 and 27 at 3000,
// and lake has 3 at 700. mesa is also hop-7 and l-0412, and lake is also pond.
pub const with_aliases: List<Text> = [
  "0a".repeat(46),
  "31313331313534323836202332203339330a0a3236383031313236383620302052820000207302c1502d83ff",
  "6eb1c978d5199065446d6573611a203005820000207302c1502d83ff6eb1c978d5190852446d6573611aa025",
  "26820000207302c1502d83ff6eb1c978d519cc5b446d6573611a00093d820000207302c1502d83ff6eb1c978",
  "d519324b446d6573611ac03046820000207302c1502d83ff6eb1c978d5197869446d6573611ac0c62d820000",
  "207302c1502d83ff6eb1c978d5191c25446d6573611a804f12820000207302c1502d83ff6eb1c978d500446c",
  "616b651aa08601820000207302c1502d83ff6eb1c978d519b80b446c616b651a60aefb4a820000207302c171",
  "fc82df30b1c945686f702d37446d657361820000207302c171fc82df30b1c9466c2d30343132446d65736182",
  "0000207302c171fc82df30b1c944706f6e64446c616b650a0a323138343231333439362031200a",
]
