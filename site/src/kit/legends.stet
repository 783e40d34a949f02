// A creation tale to start from, with a line for each figure, which the storyteller can rewrite.
import ./figures { Figure }

pub table first_legend(figure: Figure) -> Str {
  :duck     => "When there was only water she dived three times, and came up with the world on her bill."
  :egg      => "The duck’s first. The sun hatched from it, and the shell was too good to throw away."
  :ladle    => "It stirred the dark until it thickened. What slopped over is the milky band."
  :owl      => "She was asked to count the stars, and is not to be interrupted."
  :cockerel => "He shouted at the night until it left, and has taken the credit ever since."
  :hare     => "He ran round the new world to see how big it was, and could not stop."
  :fox      => "She stole the first fire. The sparks from her tail are still up there."
  :tortoise => "He agreed to hold the land for a moment."
  :serpent  => "Wherever she slept, a river woke."
  :snail    => "She was sent to tell people that they would live forever, and is on her way."
  :moth     => "He ate the small holes in the night that the light comes through."
  :whale    => "When she breathes in, the tide goes out."
  :fish     => "He swallowed the moon, and gives it back a slice at a time."
  :boat     => "The first people came in it, and nobody thought to tie it up."
  :kettle   => "It was left on at the beginning of things, which accounts for clouds."
  :lantern  => "It was hung out for someone who has not yet come home."
  :key      => "It shuts the door on winter, and is mislaid every autumn."
  :crown    => "All the beasts wanted it, so it was put where none could reach."
  :harp     => "Each wind is one of its strings."
  :tree     => "It grew until it lifted the sky off the ground, and there was room to stand."
  :own(_)   => ""
}
