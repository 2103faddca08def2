import ./rules/places { branch, left_bough, limb, right_bough, twig }
import ./rules/wood { trunk }

test site_name {
  trunk       => "the trunk"
  left_bough  => "the left bough"
  right_bough => "the right bough"
  limb(1)     => "limb 1"
  limb(4)     => "limb 4"
  branch(1)   => "branch 1"
  branch(8)   => "branch 8"
  twig(1)     => "twig 1"
  twig(16)    => "twig 16"
}
