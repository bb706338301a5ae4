expect key("  Light\t BLUE ") == key("light blue")
expect key("Cafe\u{301}") == key("café") and key("cafe") != key("café")
