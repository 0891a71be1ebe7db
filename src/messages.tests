const original = Dimensions { width: 4, height: 3 }

test "a request adds an upload or deletes one" {
  expect parse_request(`{"do":"add","upload":"my cat.jpg","width":4,"height":3}`)
    == :add(Submission { upload: "my cat.jpg", original }, false)
  expect parse_request(`{"do":"delete","upload":"a"}`) == :delete("a")
}

test "an update's fields are checked as an add's are" {
  expect parse_request(`{"do":"update","upload":"a","width":4,"height":3}`)
    == :update(Submission { upload: "a", original })
  fields = each(
    `"upload":"a","width":4`,
    `"upload":"a","width":0,"height":3`,
    `"upload":".work","width":4,"height":3`,
  )
  expect parse_request(`{"do":"update",` + fields + `}`) fails json.Error { .. }
}

test "an add is urgent only if it says so" {
  (field, urgent) = each(("", false), (`,"urgent":false`, false), (`,"urgent":true`, true))
  expect parse_request(`{"do":"add","upload":"a","width":4,"height":3` + field + `}`)
    == :add(Submission { upload: "a", original }, urgent)
}

test "any other value of urgent is refused on an add, and ignored on an update or a delete" {
  value = each("null", "0", "1", `"true"`, `""`, "[true]", `{}`)
  fields = `"urgent":` + value + `,"upload":"a","width":4,"height":3}`
  expect parse_request(`{"do":"add",` + fields) fails json.Error { path: "urgent", .. }
  expect parse_request(`{"do":"update",` + fields) == :update(Submission { upload: "a", original })
  expect parse_request(`{"do":"delete",` + fields) == :delete("a")
}

test "a name can't reach another folder, or the worker's own files" {
  name = each("", "..", ".work", "a/b", "/etc", `a\u0000`, "a".repeat(256))
  expect parse_request(`{"do":"delete","upload":"` + name + `"}`) fails json.Error {
    path: "upload",
    ..,
  }
}

test "a side has to be in range" {
  width = each("0", "-1", "1.5", "2147483648", "null")
  expect parse_request(
    `{"do":"add","upload":"a","height":1,"width":` + width + `}`
  ) fails json.Error { path: "width", .. }
}

test "an answer is one line, whatever is in a name" {
  expect Answer.deleted(Named { upload: "a\nb" }).line()
    == `{"event":"deleted","upload":"a\nb"}` + "\n"
}

test "a name with half a surrogate pair is refused, and isn't taken for another upload's" {
  action = each(`"do":"delete"`, `"do":"add","width":1,"height":1`)
  name = each(`caf\udce9.jpg`, `\ud83d`, `\ude00\ud83d`)
  expect parse_request("\{{action},\"upload\":\"{name}\"}") fails json.Error { path: "upload", .. }
}

test "a name may have a whole surrogate pair, and an unknown field may have half of one" {
  expect parse_request(`{"do":"delete","upload":"\ud83d\ude00\ufffd","caption":"\ud83d"}`)
    == :delete("\u{1f600}\u{fffd}")
}
