import ./game { Game }
import ./screen
import ./senses { sense }

fn main() { Console.print(screen.tide_screen(sense(Game.new(1)))) }
