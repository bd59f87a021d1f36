import ../rules/sketch { sketch_statement }

fn words_for(sketch: Str) -> Text {
  statement = sketch_statement(sketch)
  "{sentence(statement)} / {gist(statement)}"
}

expect words_for("-^") == "The card above is false / above is false"
expect words_for("+v") == "The card below is true / below is true"
expect words_for("+<") == "The card on my left is true / left is true"
expect words_for("->") == "The card on my right is false / right is false"
expect words_for("+H") == "Both cards beside me are true / both are true"
expect words_for("-V") == "Above and below are both false / both are false"
expect words_for("-h") == "A card beside me is false / either is false"
expect words_for("+i") == "A card above or below is true / either is true"
expect words_for("=V") == "The cards above and below agree / these agree"
expect words_for("!H") == "The cards beside me disagree / these disagree"
