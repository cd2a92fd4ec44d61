test "names match in any case" { expect key("ÅSA") == key("åsa") and key("Ina") != key("Una") }
