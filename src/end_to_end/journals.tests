// Earlier builds wrote these bytes. If they stop being read as they are now, so will real offices.

pub const empty_head = `{"size":0,"checksum":0}`

// A sale that cites itself, its cancellation, and the refusal of `cancel sales/2 Lost`.
pub const void_sale_journal = [
  `82cb8031 {"book":{"name":"sales","volume_pages":10}}`,
  `daeba516 {"commit":{"transaction":"elm","deeds":[{"book":"sales","position":{"number":1,"volume":1,"first_page":1,"last_page":4},"wording":[{"words":"See "},{"citation":{"book":"sales","number":1}}]}]}}`,
  `d99687d0 {"cancel":{"deed":{"book":"sales","number":1},"reason":"Void"}}`,
  `5d1633fd {"refusal":{"fingerprint":"966e46f9b849daf0b54ec67ab04fc7c1d1bf48bbf6c0fbf090fb67abe234b6b4","reason":"sales/2 doesn't exist"}}`,
]

pub const void_sale_head = `{"size":466,"checksum":1561736189}`

// Two books and a sale, from before deeds had dates.
pub const old_mill_journal = [
  `9a6cc2c5 {"book":{"name":"sales","volume_pages":100}}`,
  `b13ba892 {"book":{"name":"loans","volume_pages":50}}`,
  `2a63b95e {"commit":{"transaction":"old","deeds":[{"book":"sales","position":{"number":1,"volume":1,"first_page":1,"last_page":10},"wording":[{"words":"Sale of the Old Mill"}]}]}}`,
]

pub const old_mill_head = `{"size":286,"checksum":711178590}`

// Two dated sales and a cancellation, from before deeds could be restored.
pub const withdrawn_sale_journal = [
  `9a6cc2c5 {"book":{"name":"sales","volume_pages":100}}`,
  `5e74da20 {"commit":{"transaction":"oak","deeds":[{"book":"sales","position":{"number":1,"volume":1,"first_page":1,"last_page":30},"wording":[{"words":"Sale of Oak Farm"}],"date":"2026-03-02"}]}}`,
  `52bd0ee8 {"commit":{"transaction":"elm","deeds":[{"book":"sales","position":{"number":2,"volume":1,"first_page":31,"last_page":35},"wording":[{"words":"Sale of Elm Street, next to "},{"citation":{"book":"sales","number":1}}],"date":"2026-03-05"}]}}`,
  `b068b863 {"cancel":{"deed":{"book":"sales","number":1},"reason":"The buyer withdrew"}}`,
]

pub const withdrawn_sale_head = `{"size":585,"checksum":2959652963}`

// Two sales, from a build that let a CR into the wording.
pub const stray_cr_journal = [
  `9a6cc2c5 {"book":{"name":"sales","volume_pages":100}}`,
  `2a081599 {"commit":{"transaction":"oak","deeds":[{"book":"sales","position":{"number":1,"volume":1,"first_page":1,"last_page":1},"wording":[{"words":"Sale of\rOak"}]}]}}`,
  `87186a59 {"commit":{"transaction":"elm","deeds":[{"book":"sales","position":{"number":2,"volume":1,"first_page":2,"last_page":2},"wording":[{"words":"Sale of Elm"}]}]}}`,
]

pub const stray_cr_head = `{"size":393,"checksum":2266524249}`

// A sale and its cancellation.
pub const oak_farm_journal = [
  `9a6cc2c5 {"book":{"name":"sales","volume_pages":100}}`,
  `08ab806f {"commit":{"transaction":"oak","deeds":[{"book":"sales","position":{"number":1,"volume":1,"first_page":1,"last_page":3},"wording":[{"words":"Sale of Oak Farm"}]}]}}`,
  `724b2bd6 {"cancel":{"deed":{"book":"sales","number":1},"reason":"The buyer withdrew"}}`,
]

// Four sales of one page each.
pub const four_sales_journal = [
  `9a6cc2c5 {"book":{"name":"sales","volume_pages":100}}`,
  `02952dea {"commit":{"transaction":"oak","deeds":[{"book":"sales","position":{"number":1,"volume":1,"first_page":1,"last_page":1},"wording":[{"words":"Sale of Oak"}]}]}}`,
  `3b44f81f {"commit":{"transaction":"elm","deeds":[{"book":"sales","position":{"number":2,"volume":1,"first_page":2,"last_page":2},"wording":[{"words":"Sale of Elm"}]}]}}`,
  `7eab51d0 {"commit":{"transaction":"ash","deeds":[{"book":"sales","position":{"number":3,"volume":1,"first_page":3,"last_page":3},"wording":[{"words":"Sale of Ash"}]}]}}`,
  `b8753561 {"commit":{"transaction":"fir","deeds":[{"book":"sales","position":{"number":4,"volume":1,"first_page":4,"last_page":4},"wording":[{"words":"Sale of Fir"}]}]}}`,
]

// This covers just the first line of `oak_farm_journal`, or of `four_sales_journal`.
pub const head_before_sale = `{"size":54,"checksum":2590819013}`

// This covers the first two lines of `oak_farm_journal`.
pub const head_after_sale = `{"size":228,"checksum":145457263}`
