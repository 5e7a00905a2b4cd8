// Shared links and saved trays rely on a name always dealing the same puzzle. These are the puzzles
// as they were first released. If one fails, mend the code, and don't record its new answer.
import codec
import sha256
import time
import ./catalog { Level, Name }
import ./grid { Cell }
import ./kit { Side }
import ./puzzle { Puzzle }

// The answer's two trays, with a word for each row and capitals for the pins, and then each pair's
// tie and turn. Between them, those settle every shape and pose.
fn describe(name: Name) -> Text {
  dealt = name.puzzle()
  ties = List.filled_by(dealt.solution.size, pair => {
    tie = dealt.kit.pairs[pair].tie
    "{tie.slide.name}/{tie.spin.name}/{dealt.solution[pair]?.turn else -1}"
  })

  "{drawing(dealt, :left)} | {drawing(dealt, :right)} | {ties.join(" ")}"
}

fn drawing(dealt: Puzzle, side: Side) -> Text {
  var rows: List<List<Text>> = List.filled(dealt.kit.size, List.filled(dealt.kit.size, "."))
  for pair, place in dealt.solution {
    pose = place else continue
    pin = dealt.kit.half_pose(pair, side, pose).pin
    for cell in dealt.kit.cells(pair, side, pose) {
      rows[cell.y][cell.x] = "{Char((if cell == pin { "ABCDEF" } else { "abcdef" })[pair])}"
    }
  }

  rows.map(row => row.join("")).join(" ")
}

fn fingerprint(names: [Name]) -> Text {
  codec.hex(sha256.sha256(names.map(name => describe(name)).join("\n"))).first_bytes(16)
}

fn dealt_by(code: Str) -> Text { describe(Name.parse(code) else panic("that isn't a name")) }

test dealt_by {
  "1"                   => "Aaa bba B.. | .aA bab bbB | mirror/against/1 mirror/against/1"
  "2"                   => ".aa bba BAa | aAa aab bbB | seesaw/along/3 mirror/against/1"
  "3"                   => "bb.. Bb.. Aaac aCcc | .Cc. aacB Aabb .ab. | shadow/against/2 mirror/along/2 seesaw/against/1"
  "4"                   => "c..a caAa CcBb .bb. | bb.. bBa. bAaC bacc | rebel/along/3 rebel/against/2 mirror/against/1"
  "5"                   => "caa. caab CAbb .Bbb | .aa. CcAB caab ccbb | swap/against/1 swap/along/2 seesaw/along/2"
  "6"                   => "cC.bB ccabb ccaaA .ddD. ..d.. | ..a.. .aad. Aaddd bacDd BbcCc | mirror/against/1 swap/along/3 rebel/along/1 shadow/against/1"
  "7"                   => ".dda. dDaAa ddaca .bcC. .bBb. | bbB.. bddD. bdcda .CcAa ..caa | crab/along/2 seesaw/against/3 crab/against/3 mirror/along/0"
  "8"                   => "c...b CccbB cddbb dDddb .aaA. | .Ccc. BccDd bb.dd baaad .aaA. | shadow/rolling/1 mirror/rolling/2 swap/against/0 rebel/along/1"
  "9"                   => ".bbb. cBbba cC.aa DddaA .dda. | dD.Aa dbcaa bbcca .BCc. ..c.. | shadow/orbiting/1 seesaw/along/2 mirror/orbiting/3 crab/against/1"
  "10"                  => "cc.eE ccbee .CBb. aaaDd aA.dd | .Aaa. dDbcc dbBCe db.ee bb.eE | seesaw/rolling/3 swap/against/1 mirror/along/0 rebel/against/3 crab/along/0"
  "11"                  => ".ccd. ccCDa eecdA ee.Ba eE.bb | e...a Eccda eCcdA bBbDa .bbd. | rebel/orbiting/2 mirror/against/0 swap/rolling/0 seesaw/along/0 shadow/orbiting/3"
  "12"                  => "e....b eaABbb EadDdc eadCcc .ffcc. ..Ff.. | .eEee. ffAceb FaaCBb fdDcbb ..dd.. ..dd.. | shadow/rolling/3 mirror/orbiting/3 seesaw/against/2 rebel/along/2 swap/against/1 crab/along/0"
  "2027-01-09"          => ".Ccc. bbBcd bbDdd .dda. .aaA. | cA.bb CaBbb caDdb .ddd. ..d.. | rebel/along/1 shadow/rolling/2 swap/against/1 crab/rolling/3"
  "2028-02-29"          => "dd.Cc ddDdc .baa. bbbAa Bb.aa | BC.dd bcadd bcaDd .aaA. ..a.. | shadow/against/2 rebel/orbiting/1 mirror/along/1 crab/against/2"
  "gentle-0"            => "aa.. aAa. ccBb cCcb | bba. bBAC bbac .aac | mirror/along/0 rebel/along/1 swap/against/3"
  "gentle-999999"       => "cc.. Cc.. aBbb aAab | .cc. ccaA CBba .bb. | swap/against/1 shadow/against/1 seesaw/along/3"
  "tricky-0"            => "ccc.. cacb. Caabb .AaBb ..Ddd | c...d cBbbd CbddD caaAd .aaa. | mirror/against/0 rebel/along/3 seesaw/orbiting/0 swap/along/0"
  "tricky-999999"       => ".caa. ccaAd cCddD .bdd. .bBb. | ..c.. .Acc. aacCB aacdb ddDdb | swap/orbiting/3 swap/against/1 mirror/rolling/3 rebel/orbiting/1"
  "fiendish-0"          => ".bbBb. FffbED fffbed ccCeed ..aa.. ..Aa.. | f....d FfccdD AaeCcd aeebdd .Ebbb. ..bB.. | shadow/orbiting/3 seesaw/orbiting/0 swap/rolling/0 crab/orbiting/1 rebel/against/2 rebel/orbiting/2"
  "fiendish-4294967295" => ".aaee. baaEee bbAeff BDdCcF ..dc.. ..dc.. | ..Bb.. .ddbf. dDaAff ddaCfF .eEcc. ..ec.. | mirror/along/2 crab/along/0 swap/against/0 seesaw/along/3 rebel/along/0 shadow/rolling/2"
}

test "the first hundred surprises of each size stay the same" {
  set_time_limit(120s)
  (level, expected) = each(
    (Level.gentle, "894d28269a976a5d"),
    (Level.tricky, "254f87e8eaff5444"),
    (Level.fiendish, "ae45f6b24b945d86"),
  )

  expect fingerprint(List.filled_by(100, seed => Name.surprise(level, u32(seed)))) == expected
}

test "a year of daily puzzles stays the same" {
  set_time_limit(120s)
  first = time.Date.parse("2027-01-01") else panic("that isn't a date")
  days = List.filled_by(365, day => Name.daily(first.plus_days(day) else panic("that's too late")))
  expect fingerprint(days) == "86bf366ed8fdf660"
}
