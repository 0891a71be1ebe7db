test "a request adds an upload or deletes one" {
  expect parse_request(`{"do":"add","upload":"my cat.jpg","width":4,"height":3}`)
    == :add(NewUpload { upload: "my cat.jpg", width: 4, height: 3 })
  expect parse_request(`{"do":"delete","upload":"a"}`) == :delete(Named { upload: "a" })
}

test "a name can't reach another folder, or the worker's own files" {
  name = each("", "..", ".work", "a/b", "/etc", `a\u0000`, "a".repeat(256))
  expect parse_request(`{"do":"delete","upload":"` + name + `"}`) fails json.Error {
    path: "upload",
    ..,
  }
}

test "a side has to be in range" {
  width = each("0", "-1", "1.5", "2147483648", "null")
  expect parse_request(
    `{"do":"add","upload":"a","height":1,"width":` + width + `}`
  ) fails json.Error { path: "width", .. }
}

test "an answer is one line, whatever is in a name" {
  expect Answer.deleted(Named { upload: "a\nb" }).line()
    == `{"event":"deleted","upload":"a\nb"}` + "\n"
}
