import shrinkorsend { Chooser, Queues }
import ./helpers { block, idle }

test "a tiny trial that's reported after a large one doesn't make the kind incompressible" {
  var chooser = Chooser<Text>.new(["fast"])
  chooser.record_send(block, 100ms)
  header = chooser.choose("text", 10, idle)
  body = chooser.choose("text", block, Queues { processor: 10 })
  expect header.reason == :trial and body.reason == :trial

  chooser.record_block(body, block / 4, 10ms)
  chooser.record_block(header, 30, 50us)
  expect not chooser.is_incompressible("text")
  expect chooser.choose("text", block, idle).level == "fast"
}
