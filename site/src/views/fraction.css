sup, sub { position: static; font-size: 0.75em; line-height: 0 }
sup { margin-left: -0.15em; vertical-align: 0.35em }
sub { vertical-align: -0.1em }
