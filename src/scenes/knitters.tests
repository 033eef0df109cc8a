// Giving a knitter a size, and what they then see.
import server/scenarios
import ../main { with_server }
import ./requests { assign, publish, sign_up }

test "the designer gives each knitter one size, and either of them can end that" with scenarios {
  with_server(() => {
    (ann, bo, cy) = (sign_up("ann"), sign_up("bo"), sign_up("cy"))
    path = publish(ann)
    expect assign(ann, path, "bo", "XL").text_at("field") == "size"
    expect assign(ann, path, "nobody", "M").text_at("field") == "name"
    expect assign(ann, path, "bo", "S").status() == 200
    member = assign(ann, path, "bo", "M").text_at("member")
    knitters = ann.get("{path}/knitters")
    expect knitters.int_at("knitters.size") == 1 and knitters.text_at("knitters.0.size") == "M"

    expect assign(bo, path, "bo", "L").status() == 404 and bo.get("{path}/knitters").status() == 404
    expect assign(ann, path, "cy", "M").status() == 200
    expect cy.delete("{path}/knitters/{member}").status() == 404
    remover = if each(true, false) { ann } else { bo }
    expect remover.delete("{path}/knitters/{member}").status() == 204
    expect ann.get("{path}/knitters").int_at("knitters.size") == 1
  })
}

test "a knitter sees their own size, row by row, and no other" with scenarios {
  with_server(() => {
    (ann, bo) = (sign_up("ann"), sign_up("bo"))
    path = publish(ann)
    expect bo.get("{path}/sizes/M").status() == 404
    _ = assign(ann, path, "bo", "M")
    expect bo.get("/assignments").text_at("assignments.0.size") == "M"

    medium = bo.get("{path}/sizes/M")
    expect medium.text_at("size") == "M" and medium.text_at("verdict") == "sound"
    expect medium.int_at("pieces.0.instructions.0.stitches") == 98
    expect medium.json_at("rows.1") == `{"instruction":"hem","starts":98,"leaves":98}`
    expect medium.json_at("edges.0.to") == `{"stitches":0,"rows":98,"mm":350.0}`
    expect not medium.body.contains("106")
    expect ann.get("{path}/sizes/M").body == medium.body
    for other in ["", "/sizes/S", "/sizes/L", "/sizes/XL", "/sizes/{"X".repeat(41)}"] {
      expect bo.get("{path}{other}").status() == 404
    }

    _ = assign(ann, path, "bo", "L")
    expect bo.get("{path}/sizes/M").status() == 404 and bo.get("{path}/sizes/L").status() == 200
    expect ann.delete(path).status() == 204
    expect bo.get("/assignments").int_at("assignments.size") == 0
  })
}

test "a knitter's assignments come in pages of 1 to 200" with scenarios {
  with_server(() => {
    (ann, di) = (sign_up("ann"), sign_up("di"))
    paths = List.filled_by(3, _ => publish(ann))
    for path in paths { _ = assign(ann, path, "di", "L") }

    first = di.get("/assignments?limit=2")
    second = di.get("/assignments?limit=2&from={first.text_at("next").percent_encode()}")
    expect first.int_at("assignments.size") == 2 and second.int_at("assignments.size") == 1
    expect second.json_at("next") == "null"
    shown = [(first, 0), (first, 1), (second, 0)].map(((page, i)) => {
      "/patterns/{page.text_at("assignments.{i}.pattern")}"
    })

    expect shown.sorted() == paths.sorted()
    for (limit, status) in [(0, 400), (1, 200), (200, 200), (201, 400)] {
      expect di.get("/assignments?limit={limit}").status() == status
    }
  })
}
