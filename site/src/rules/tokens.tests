import ./address { Address }

test "words and addresses are escaped" {
  words = Wording { words: `<b>"Q&A"</b> é`, link: Address.read(`a.org/?x="><img>&y`) }
  style = Attribute { name: :style, value: "margin:0" }
  expect write([:open(:p, [style]), :wording(words, "color:red"), :close(:p)])
    == `<p style="margin:0"><a href="https://a.org/?x=&quot;&gt;&lt;img&gt;&amp;y" style="color:red">`
      + `&lt;b&gt;&quot;Q&amp;A&quot;&lt;/b&gt; é</a></p>`
}

test "an entity that's typed stays as it was typed" {
  expect escape("&amp; &#60;") == "&amp;amp; &amp;#60;"
}
