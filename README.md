# Which Post Runs Next

Computes the best way to divide a short run of posts between two or three rival styles.
