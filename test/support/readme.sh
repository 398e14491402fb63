project=$PWD

# Prints README.md's block of code that has this label. Where several have it, say which.
shown() {
  awk -v fence="\`\`\`$1" -v nth="${2-1}" \
    '/^```$/ { inside = 0 } inside { print } $0 == fence && ++seen == nth { inside = 1 }' \
    "$project/README.md"
}
