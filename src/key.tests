fn block(height: Size) -> Block { Block { picture: "", width: 0, height } }

// The opening words are 2 tall, the closing words 1, and a page has room for 10.
fn heights_by_section(answers: [Size]) -> List<List<Size>> {
  sections_of([block(2)], answers.map(height => block(height)), [block(1)], 10)
    .map(section => section.map(part => part.height))
}

expect heights_by_section([7]) == [[2, 7, 1]]
expect heights_by_section([8, 5, 9]) == [[2, 8], [5], [9, 1]]

// An answer that fits alone is never pushed off the paper.
expect heights_by_section([8]) == [[2, 8], [1]]
expect heights_by_section([9, 10]) == [[2], [9], [10], [1]]

// One that can't fit doesn't cost another page.
expect heights_by_section([11, 11]) == [[2, 11], [11, 1]]
