// Uses a notebook carelessly, and shows what the package makes of it.

import worksheets { Worksheet }
import ./host { Notebook }

fn print_status(sheet: Worksheet) {
  for block in sheet.stale_blocks() { Console.print("  stale block {block}") }
  for variable in sheet.stale_variables() { Console.print("  stale variable {variable}") }

  plan = sheet.plan()
  for input in plan.missing { Console.print("  warning: {input}") }
  steps = plan.steps.map(step => "{step}").join(", ")
  Console.print(if plan.steps.is_empty() { "  everything is current" } else { "  plan: {steps}" })
}

fn main() {
  var notebook = Notebook()
  notebook.append("list", "price = 100")
  notebook.append("post", "postage = 5")
  notebook.append("bill", "total = price + postage")
  notebook.append("sale", "price = 80")

  Console.print("Run every block in order.")
  notebook.catch_up()
  print_status(notebook.sheet)

  Console.print("\nRun bill again, now that sale has overwritten the price.")
  _ = notebook.run("bill")
  print_status(notebook.sheet)

  Console.print("\nFollow the plan.")
  notebook.catch_up()
  print_status(notebook.sheet)

  Console.print("\nDelete post.")
  notebook.delete("post")
  print_status(notebook.sheet)

  Console.print("\nFollow the plan despite its warning.")
  notebook.catch_up()

  Console.print("\nEdit bill, and follow the plan.")
  notebook.rewrite("bill", "total = price + 7")
  notebook.catch_up()
  print_status(notebook.sheet)

  Console.print("\nClose the notebook, change bill in a text editor, and reopen it.")
  var file = notebook.close()
  file.code["bill"] = "total = price + 3 + 4"
  notebook = Notebook.open(file)
  print_status(notebook.sheet)

  Console.print("\nFollow the plan.")
  notebook.catch_up()
  print_status(notebook.sheet)
}
