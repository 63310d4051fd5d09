# The user's name never appears in the output, but it decides which file is read.

vary user "maria" "root"

file "home/maria/settings"
  | style loud
file "home/root/settings"
  | style quiet
file "banner.txt"
  | Welcome

rule "banner"
  text = read "banner.txt"
  if read "style" | equals "loud"
    text = text | upper
  write text

rule "style"
  append read "home/{user}/settings" | after "style "
