a.row-link { font-weight: 600; text-decoration: underline; text-underline-offset: 0.2em }
