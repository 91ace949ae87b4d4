test tidy {
  " GB \t\u{a0}12a\r\n" => "GB 12a"
  "Co\u{302}te"         => "C\u{f4}te"
  "12½"                 => "12½"
  " \n"                 => ""
}
