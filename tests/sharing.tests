import shrinkorsend { Choice, Chooser, Queues, Totals }
import tasks
import ./helpers { block, compress_text }

// Tasks share a chooser as they do any other value.
type Sender { chooser: Chooser<Text>, queued: Size = 0 }

shared port Shared = Sender { start, finish, totals }

fn Sender.start(edit self) -> Choice<Text> {
  choice = @chooser.choose("text", block, Queues { processor: @queued })
  @queued += block
  choice
}

fn Sender.finish(edit self, choice: Choice<Text>, output: Size, took: Duration) {
  @queued -= choice.size
  @chooser.record_block(choice, output, took) catch e { panic("{e}") }
  @chooser.record_send(output, output * 1us) catch e { panic("{e}") }
}

fn Sender.totals(self) -> Totals { @chooser.totals }

test "tasks that choose and report at the same time lose no bytes"
    with Shared = Sender { chooser: Chooser<Text>.new(["fast", "best"]) } {
  simulate(() => {
    outputs = tasks.map_index(40, max_tasks: 5, _ => {
      choice = Shared.start()
      (output, took) = compress_text(choice.level)
      _ = tasks.sleep(took)
      Shared.finish(choice, output, took)
      output
    })

    expect Shared.totals() == Totals { input_bytes: 40 * block, output_bytes: outputs.sum() }
  })
}
