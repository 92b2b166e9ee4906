import json
import ./fixtures { fingerprint }
import ./message { compose }

// The example, as it was saved before there were pictures.
const older_draft =
  `{"rows":{"all":[{"id":2,"body":{"single":{"heading":{"label":"ALDER LANE GARDENS · MARCH","t`
    + `itle":"The Watering Can","is_large":true}}},"tone":"solid","is_centered":true},{"id":3,"body`
    + `":{"single":{"story":{"label":"","title":"The seed swap is back","body":{"text":"Bring your `
    + `spare packets, your saved beans and that envelope marked “squash?” to the big shed on Saturd`
    + `ay, March 13. Last year we sent 400 packets to new homes.\n\nNothing to trade? Come anyway, `
    + `and read our guide to saving seed for next time.","bold":[{"from":97,"to":115}],"links":[{"o`
    + `ver":{"from":202,"to":226},"address":"alderlane.example/seeds"}]}}}},"tone":"plain","is_cent`
    + `ered":false},{"id":4,"body":{"single":{"button":{"label":"Book a table at the swap","address`
    + `":"alderlane.example/swap"}}},"tone":"plain","is_centered":true},{"id":5,"body":{"columns":{`
    + `"split":"thirds","stacks":[[{"id":1,"block":{"story":{"label":"MARCH 6","title":"Work party"`
    + `,"body":{"text":"We’re mending the fence. Gloves & tea provided.","bold":[],"links":[]}}}}],`
    + `[{"id":2,"block":{"story":{"label":"MARCH 13","title":"Seed swap","body":{"text":"From ten u`
    + `ntil the flapjacks run out.","bold":[],"links":[]}}}}],[{"id":3,"block":{"story":{"label":"M`
    + `ARCH 27","title":"Pond day","body":{"text":"Count the frogspawn. Children welcome.","bold":[`
    + `],"links":[]}}}}]]}},"tone":"tinted","is_centered":false},{"id":6,"body":{"columns":{"split"`
    + `:"halves","stacks":[[{"id":1,"block":{"story":{"label":"","title":"To do this month","body":`
    + `{"text":"","bold":[],"links":[]}}}},{"id":2,"block":{"list":{"text":"Sow peas and broad bean`
    + `s\nChit the early potatoes\nMulch the fruit bushes\nReturn the wheelbarrow","bold":[],"links`
    + `":[]}}}],[{"id":3,"block":{"story":{"label":"","title":"Spare an hour?","body":{"text":"The `
    + `seedlings in the greenhouse need watering on Tuesdays.","bold":[],"links":[]}}}},{"id":4,"bl`
    + `ock":{"button":{"label":"Write to Tom","address":"tom@alderlane.example"}}}]]}},"tone":"plai`
    + `n","is_centered":false},{"id":7,"body":{"single":{"quote":{"words":"“I came for the tomatoes`
    + ` and stayed for the gossip.”","speaker":"ZOË, PLOT 14"}}},"tone":"solid","is_centered":true}`
    + `,{"id":1,"body":{"unsubscribe":{"reason":{"text":"You get this because you have a plot at Al`
    + `der Lane, or would like one.","bold":[],"links":[]},"label":"Unsubscribe","address":"alderla`
    + `ne.example/unsubscribe"}},"tone":"tinted","is_centered":true}],"next_id":8},"theme":{"palett`
    + `e":"fern","typeface":"classic"},"limit":8000,"merges_wrappers":true}`

test "the example, and an older draft of it, export byte for byte as they did before pictures" {
  issue = each(example(), json.decode<Newsletter>(older_draft))
  message = compose(issue)
  expect (message.html.byte_count(), message.plain.byte_count()) == (6941, 1166)

  nested = compose(Newsletter { ..issue, merges_wrappers: false })
  expect [message.html, nested.html, message.plain].map(it => fingerprint(it.text))
    == ["86809e8d6be02308", "a204d0221f61b095", "c7c99942f0f2d0c8"]
}
