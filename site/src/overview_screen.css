.excerpt { max-width: min(17rem, 35vw); overflow: hidden; text-overflow: ellipsis; white-space: nowrap }
.symbol { position: relative; font-size: 1.2rem }
