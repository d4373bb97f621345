import ./samples { borders_of }

const checksum = "ab".repeat(32)

fn drafts_from(lines: [Text]) -> Map<Region, Draft> {
  var drafts = Map<Region, Draft>()
  for line in lines { add_draft_line(edit drafts, line) }
  drafts
}

test "crossings and pieces belong to the region above them" {
  drafts = drafts_from(["REGION west", "CROSS east path -5 0", "REGION east", "PIECE {checksum}"])
  expect drafts.size == 2
  expect drafts["west"] == Draft { borders: borders_of([("east", -5)]) }
  expect drafts["east"] == Draft { pieces: [[0xab; 32]] }
}

test "a draft's malformed lines are refused" {
  expect drafts_from(["PIECE {checksum}"]) fails :bad

  line = each(
    "REGION west",
    "REGION East",
    "REGION {"x".repeat(65)}",
    "CROSS west path 0 0",
    "CROSS east path 90000001 0",
    "CROSS east path 0 -180000001",
    "CROSS east path 46.5 7.8",
    "CROSS east path 0",
    "PIECE {checksum}ab",
    "LIST",
  )
  expect drafts_from(["REGION west", line]) fails :bad
}

test "a draft may reach each limit, but not pass it" {
  (count, word) = each((10_000, "REGION"), (1_000, "CROSS"), (65_536, "PIECE"))
  lines = List.filled_by(count + 1, i => match word {
    "REGION" => "REGION r{i}"
    "CROSS" => "CROSS n{i % 7} path {i} 0"
    else => "PIECE {checksum}"
  })

  var drafts = drafts_from(if word == "REGION" { [] } else { ["REGION west"] })
  for line in lines[..count] { add_draft_line(edit drafts, line) }
  expect add_draft_line(edit drafts, lines[count]) fails :bad
}

fn request_from(lines: [Text]) -> Request {
  var request = Request {}
  for line in lines { add_device_line(edit request, line) }
  request
}

test "a device may hold a region and wish for it, but not name it twice in either way" {
  request = request_from(["HAVE west 1", "WANT west", "WANT east 4"])
  expect request.holdings["west"] == 1
  expect request.wishes["west"] == :newest and request.wishes["east"] == :at_least(4)

  line =
    each("HAVE west 2", "WANT west 2", "HAVE east", "HAVE east 0", "WANT east 99999999999999999999")
  expect request_from(["HAVE west 1", "WANT west", line]) fails :bad
}
