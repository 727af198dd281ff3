fn printed_size(height: Int) -> Text {
  var sized = Page("Test", 0)
  sized.top = height - margin
  sized.svg().lines()[1].trim()
}

expect printed_size(1000) == `width="190.0mm" height="190.0mm"`
expect printed_size(1500) == `width="170.0mm" height="255.0mm"`
expect printed_size(5000) == `width="140.0mm" height="700.0mm"`

test "a page that's filled to its limit just fits the paper" {
  blank = Page("Test", 0)
  full = blank.top + blank.height_left() + margin
  expect printed_size(full) == `width="140.0mm" height="255.0mm"`
  expect printed_size(full + 1) == `width="140.0mm" height="255.1mm"`
}

expect Page("<b> & co", 0).svg().contains(">&lt;b&gt; &amp; co</text>")
