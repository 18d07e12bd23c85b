import ./body { Body }

fn main() {
  Console.print("A starfish with a grip of {Body.new(4).grip([])}.")
}
