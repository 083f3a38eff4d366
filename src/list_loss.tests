import ./caption_list { list_of }

test "a column with no name is lost like any other, and a blank cell is no loss" {
  opened = "TEXT,in,card,locked,,by\nso, ,1,no,check, \n"
  expect between(opened, list_of("so"))
    == Loss { columns: [AddedColumn { number: 5, name: "" }], cards: 0, locked_cards: 0 }
}

test "a set time is a loss only if its number, or the spaces around it, would change" {
  (cell, is_lost) =
    each(("0.8", false), ("", false), ("0.81", true), ("0.8001", true), (" 0.8", true))
  opened = "card,locked,text,set_in\n1,no,so,0.800\n1,no,so,{cell}\n"
  expect between(opened, list_of("in=20 so / so"))
    == if is_lost { Loss { columns: [], cards: 1, locked_cards: 0 } } else { none }
  expect between("card,locked,text,set_in,set_out\n1,no,so,,\n", list_of("so")) is none
}
