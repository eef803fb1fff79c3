import ./fixtures { product, small_catalog }

test "mistakes in the lists are refused" {
  expect small_catalog([product("mozilla", "FIREFOX", "1")]) fails :blank_twice
  var catalog = small_catalog()
  expect catalog.add_alias("Fox", "Adobe", "Firefox") fails :unlisted_product
  expect catalog.add_alias("--", "Mozilla", "Firefox") fails :no_words
}
