# ruby
A Stet package for the small pronunciation guides, called ruby, that are written in brackets after a word in Japanese and similar text.
