expect match_key("Zoe\u{200b}\u{308}") == match_key("Zoë")
