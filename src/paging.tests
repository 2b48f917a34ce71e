import server/scenarios { TestClient }
import ./main
import ./scenes { sign_up, start_audit }

with scenarios

// Follows `next` to the end of a list, and returns the paths of each page's items.
fn read_pages(member: TestClient, list: Str, limit: Int) -> List<List<Text>> {
  var pages = List<List<Text>>(), cursor = "", followed = Set<Text>()
  loop {
    page = member.get("{list}?limit={limit}&from={cursor}")
    size = page.int_at("items.size")
    pages.push(List.filled_by(size, at => "{list}/{page.text_at("items.{at}.id")}"))
    if page.json_at("next") == "null" { return pages }

    cursor = page.text_at("next")
    expect not followed.has(cursor)  // Otherwise the list would never end.
    followed.add(cursor)
  }
}

fn add_engagement(member: TestClient) -> Text {
  "/engagements/{member.post("/engagements", `{"name":"Vault audit"}`).text_at("id")}"
}

// Some limits, and the sizes of the pages that each makes of five items.
const page_sizes: List<(Int, List<Int>)> = [
  (2, [2, 2, 1]),
  (1, [1, 1, 1, 1, 1]),
  (4, [4, 1]),
  (5, [5]),
  (6, [5]),
]

fn expect_each_once(member: TestClient, list: Str, five_paths: [Text]) {
  for (limit, sizes) in page_sizes {
    pages = read_pages(member, list, limit)
    expect pages.map(page => Int(page.size)) == sizes
    expect pages.flat_map(page => page).sorted() == five_paths.sorted()
  }
}

test "following next gives each of a member's engagements once" {
  scenarios.run(main.main, () => {
    (ann, bo) = (sign_up("ann"), sign_up("bo"))
    var own = List<Text>(), others = List<Text>()
    for _ in 0..5 {
      own.push(add_engagement(ann))
      others.push(add_engagement(bo))
    }

    expect_each_once(ann, "/engagements", own)
    expect_each_once(bo, "/engagements", others)
  })
}

test "following next gives each of an engagement's campaigns once" {
  scenarios.run(main.main, () => {
    (audit, other) = (start_audit("ann"), start_audit("bo"))
    for _ in 1..5 { _ = add_engagement(audit.auditor) }
    var own = List<Text>(), others = List<Text>()
    for _ in 0..5 {
      own.push(audit.add_campaign("v1"))
      others.push(other.add_campaign("v1"))
    }

    expect_each_once(audit.auditor, "{audit.path}/campaigns", own)
    expect_each_once(other.auditor, "{other.path}/campaigns", others)
  })
}
