.ghostly { opacity: 0.35 }
