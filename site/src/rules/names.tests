expect are_sound([]) and are_sound(["Ada Pike", " Bo  Pike "])
expect not are_sound(["Ada Pike", " \t"]) and not are_sound([" ada  PIKE", "Bo Quill", "Ada Pike"])
